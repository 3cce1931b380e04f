#!/bin/sh
# Runs sales/main.stet. It takes a few seconds, and would take many minutes if finding a seller's
# moves meant looking at all that they had ever sold.
set -eu
folder=$(mktemp -d)
trap 'rm -rf "$folder"' EXIT
cd "$(dirname "$0")/.."

stet build test/sales/main.stet -o "$folder/sales" > /dev/null
timeout 60 "$folder/sales" > "$folder/out" || { echo "it failed, or took over a minute"; exit 1; }
diff - "$folder/out" <<'END'
sam may agree to cancel a99940
sam may keep a99940
sam may reprice, revise or delist g99940
sam may relist g99940
bob may offer 50.00 to 100.00 for g99940
bob may buy g99940 for 100.00
END
