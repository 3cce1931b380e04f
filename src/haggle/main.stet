// The command that drives the library. It reads a policy and a log of events, and prints a report.
import cli
import io
import json
import printf
import system
import time
import ../board
import ../events { without_leap_second }
import ../history
import ../policy { Policy }
import ../replay { Replay, Step }
import ../terms { GarmentId, Person }
import ../wording { time_text }

// Replays haggling over secondhand clothes.
data Options {
  policy: cli.File,        // the operator's rules, as JSON
  events: cli.FileOrDash,  // the log, with a line of JSON for each event
  at: StopTime?,           // stop at this time, and not at the last event
  command: Command,
}

type Command =
  | history  // show what each event did
  | board    // show the listings, live offers and deals, and everyone's moves
  // show one person's moves, or how they may bid on these
  | moves(person: Name, garments: List<Name>)

type Name = Text where not it.is_empty(), "can't be empty"

data StopTime { moment: Moment }

StopTime is Shown, FromText {
  misfit = "must be a date and time, such as 2026-01-02T03:04:05Z"

  fn text(self) -> Text { time_text(@moment) }

  fn read(text: Str) -> StopTime? {
    StopTime { moment: without_leap_second(text, try time.parse(text)) }
  }
}

Options is cli.Cli {
  policy as "--policy FILE"
  events as "--events FILE"
  at as "--at TIME"
  command as "COMMAND"
}

data BadInput { message: Text }

fn read_policy(file: cli.File) -> Policy {
  json.decode_strict<Policy>(io.read(file.path())) catch json.Error(e) {
    fail BadInput { message: "the policy: {e}" }
  }
}

// Plays the whole log, and calls `on_step` after each event that's played.
fn play_log(edit replay: Replay, events: cli.FileOrDash, on_step: fn(Replay, Step)) {
  var line_number = 0
  io.reader_or_stdin(events.path()).each_line(line => {
    line_number += 1
    played = replay.play(line) catch e {
      // The JSON reader is given one line at a time, so any line that it names is its first.
      reason = "{e}".replace("line 1: ", "")
      fail BadInput { message: "line {line_number}: {reason}" }
    }

    if played is some(step) { on_step(replay, step) }
  })
}

// The names in a report are other people's text, which mustn't start a line or steer a terminal.
fn print_lines(lines: [Text]) {
  for line in lines { Console.print(printf.replace_control_chars(line)) }
}

fn run(options: Options) {
  var replay = Replay.new(read_policy(options.policy), options.at?.moment)
  play_log(edit replay, options.events, (so_far, step) => {
    if options.command is :history { print_lines(history.step_lines(so_far.market.book, step)) }
  })

  lapsed = replay.finish()
  market = replay.market
  print_lines(match options.command {
    :history => history.lapse_lines(market.book, lapsed)
    :board => board.board_lines(market)
    :moves(person, []) => board.move_lines(market.moves(Person(person)))
    :moves(person, garments) => {
      board.move_lines(market.moves_on_goods(Person(person), garments.map(name => GarmentId(name))))
    }
  })
}

fn main() -> u8 {
  options = cli.read<Options>("haggle") catch e { return cli.report(e) }
  run(options) catch e {
    return match e {
      BadInput(bad) => io.report(1, "haggle: {system.unquoted_line(bad.message)}")
      io.Error(reason) => io.report(2, "haggle: {reason}")
    }
  }

  0
}
