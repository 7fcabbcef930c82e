// The command line. This is the only module that reads or prints anything.
import cli
import io
import system
import ./cards
import ./choices { Choices }
import ./itinerary
import ./overview
import ./reader { FileError }
import ./trail { Trail }
import ./units { DayLimit }
import ./warnings

// Turns one description of a trail into walking directions, in either direction.
type Command =
  | cards(file: cli.File, CardOptions)  // print the cards for a walk, in full or --brief
  | list(file: cli.File)                // list the trail's places and alternatives
  | check(file: cli.File)               // look for mistakes, and for words that only hold one way

data CardOptions {
  via: List<Text>,     // take this alternative
  stop: List<Text>,    // spend a night at this place
  reverse: Bool,       // walk from the trail's end to its start
  from: Text?,         // set out from this place
  to: Text?,           // finish at this place
  max_day: DayLimit?,  // add nights at beds, so that no day is longer than this
  brief: Bool,         // print short cards, without the lines that only describe the walk
}

Command is cli.Cli

CardOptions is cli.Cli {
  via as "--via ALTERNATIVE",
  stop as "--stop PLACE",
  reverse as "-r --reverse",
  from as "--from PLACE",
  to as "--to PLACE",
  max_day as "--max-day KM",
  brief as "--brief"
}

data Failure { exit_code: u8, message: Text }

const refused: u8 = 1
const unreadable: u8 = 2
const output_lost: u8 = 3

fn read(file: cli.File) -> Text {
  io.read_text(file.path()) catch e { fail Failure { exit_code: unreadable, message: "{e}" } }
}

fn mistake_in(file: cli.File, error: FileError) -> Failure {
  Failure { exit_code: refused, message: "{file.text()}:{error.line_number}: {error.message}" }
}

fn load(file: cli.File) -> Trail {
  reader.read(read(file)) catch FileError(e) { fail mistake_in(file, e) }
}

fn check_file(file: cli.File) -> Text {
  found = warnings.find(read(file)) catch FileError(e) { fail mistake_in(file, e) }
  warnings.report(found)
}

fn write_cards(trail: Trail, options: CardOptions) -> Text {
  spec asked = Choices {
    via: options.via,
    stops: options.stop,
    is_reversed: options.reverse,
    from: options.from,
    to: options.to,
    max_day: options.max_day?.meters,
  }

  // The options reach the plan as they were given, and its cards come back untouched.
  claim if itinerary.plan(trail, asked) returns planned {
    succeeds and result == cards.write(trail, planned, options.brief)
  } else {
    fails
  }

  choices = Choices {
    via: options.via,
    stops: options.stop,
    is_reversed: options.reverse,
    from: options.from,
    to: options.to,
    max_day: options.max_day?.meters,
  }

  planned = itinerary.plan(trail, choices) catch e {
    fail Failure { exit_code: refused, message: e.message }
  }

  cards.write(trail, planned, options.brief)
}

fn output_of(command: Command) -> Text {
  match command {
    :cards(file, options) => write_cards(load(file), options)
    :list(file) => overview.write(load(file))
    :check(file) => check_file(file)
  }
}

fn print(output: Str) {
  io.with_stdout(add => add(output)) catch e {
    fail Failure { exit_code: output_lost, message: "the output is incomplete: {e.text()}" }
  }
}

fn run() -> u8 {
  // The help is printed here, since cli would exit with a code of its own if it was lost.
  command = cli.read<Command>("bothways", prints_help: false) catch e {
    if e.reason is not :help { return cli.report(e) }
    print(e.help.map(line => "{line}\n").join(""))
    return 0
  }

  print(output_of(command))
  0
}

fn main() -> u8 {
  run() catch failure {
    io.report(failure.exit_code, "bothways: {system.unquoted_line(failure.message)}")
  }
}
