#!/bin/sh
# Runs README.md's `sh` blocks, and expects them to print its `text` blocks. $PROGRAM stands in for
# the one that they build.
set -eu
project=$(cd "$(dirname "$0")/.." && pwd)
folder=$(mktemp -d)
trap 'rm -rf "$folder"' EXIT
cd "$folder"

blocks() { awk -v fence="\`\`\`$1" '/^```/ { inside = ($0 == fence); next } inside' "$project/README.md"; }

mkdir tmp
ln -s "$PROGRAM" tmp/haggle
ln -s "$project/demo" demo
blocks sh | grep -v '^stet build ' > commands
sh -e commands > out
blocks text | diff - out
