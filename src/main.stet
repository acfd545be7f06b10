// The command that drives the library: it reads a policy and the parties, and prints their awards.
must only panic explicitly

import cli
import io
import json { Json }
import system
import ./compensation
import ./journey { Party }
import ./policy { Policy }
import ./statement

// Works out what a ferry line owes each party after changing its journey.
data Options {
  policy: cli.File,         // the line's compensation tables, as JSON
  parties: cli.FileOrDash,  // the journeys as booked and as traveled, as JSON
  as_json: Bool,            // print the awards as JSON, and not as statements
}

Options is cli.Cli {
  policy as "POLICY", parties as "PARTIES", as_json as "--json"
}

table Failure | exit_code: u8 {
  refused     | 1
  unreadable  | 2
  output_lost | 3
}

// Each message is one line on standard error.
data Stop { failure: Failure, messages: List<Text> }

// Reads standard input if there's no path. A misspelled field is refused, since it could cost a
// party its refund.
fn read_json<T: Json + Owned>(path: Path?, what: Str) -> T {
  source = io.reader_or_stdin(path).read_all() catch e {
    fail Stop { failure: :unreadable, messages: ["{e}"] }
  }

  json.decode_strict<T>(source) catch e {
    var message: Text = "{what}: {e}"

    // The JSON reader reports bad UTF-8 before any other fault, and doesn't say where it is.
    if source.find_invalid_utf8() is some(at) {
      message.add(", but has a bad byte at line {source[..at].count(byte => byte == '\n') + 1}")
    }

    fail Stop { failure: :refused, messages: [message] }
  }
}

fn run(options: Options) {
  // No award is printed if any party is refused, so that a corrected run can't pay anyone again.
  claim before io.write_stdout(_) { compensation.assess_all returned _ }
  claim never uses Stdout except [io.write_stdout]

  tables = read_json<Policy>(options.policy.path(), "policy")
  parties = read_json<List<Party>>(options.parties.path(), "parties")
  awards = compensation.assess_all(tables, parties) catch _ {
    refusals = compensation.refusals(tables, parties)
    messages = refusals.filter_map(found => found.map(refusal => Text("{refusal}")))
    fail Stop { failure: :refused, messages }
  }

  output = if options.as_json {
    json.pretty(json.encode(awards)) + "\n"
  } else {
    awards.map(statement.write).join("\n")
  }

  io.write_stdout(output) catch e {
    fail Stop { failure: :output_lost, messages: ["the output is incomplete: {e}"] }
  }
}

fn main() -> u8 {
  options = cli.read<Options>("crossing-award") catch e { return cli.report(e) }
  run(options) catch stop {
    for message in stop.messages { Log.line("crossing-award: {system.unquoted_line(message)}") }
    return stop.failure.exit_code
  }

  0
}
