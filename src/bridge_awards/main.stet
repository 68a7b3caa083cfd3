// bridge_awards CLUB SESSION
//
// Reads a club's award tables and a session's results, both in JSON, and prints the awards.

must only panic explicitly

import bridge_awards { Club, Session }
import cli
import io
import json { Json }
import system
import bridge_awards/report

// Lists the ranking points that each pair won in a duplicate bridge session.
data Options {
  club: cli.File,     // the club's award tables, in JSON
  session: cli.File,  // the session's results, in JSON
}

Options is cli.Cli { club as "CLUB", session as "SESSION" }

// The ways that a run can fail. Each one holds the message for the user.
type Failure = invalid(Text) | read_failed(Text) | write_failed(Text)

// Reading is strict, since a misspelled "cap" that was skipped would lead to wrong awards.
fn read<T: Json + Owned>(file: cli.File) -> T {
  source = io.reader(file.path()).read_all() catch e { fail Failure.read_failed("{e}") }
  json.decode_strict<T>(source) catch e {
    location = if e.path.is_empty() { "" } else { "{e.path}: " }
    fail Failure.invalid("{file.path()}: {location}{e.reason}")
  }
}

fn run(options: Options) {
  claim if succeeds {
    any bridge_awards.award_session(tables, played) returned results {
      read<Club>(_) returned tables
        and read<Session>(_) returned played
        and io.printed() == report.text(results).bytes
    }
  }

  // A mistake in either file never leads to part of a report.
  claim before io.write_stdout(_) { bridge_awards.award_session returned _ }

  club = read<Club>(options.club)
  session = read<Session>(options.session)
  results = bridge_awards.award_session(club, session) catch e { fail Failure.invalid("{e}") }
  io.write_stdout(report.text(results)) catch e {
    fail Failure.write_failed("the output is incomplete: {e.text()}")
  }
}

// Prints the message on standard error, with any control characters escaped, and returns the code.
// The library has already escaped its refusals, which this leaves as they are, but the other
// messages quote a file's name.
fn report_error(exit_code: u8, message: Str) -> u8 {
  io.report(exit_code, "bridge_awards: {system.unquoted_line(message)}")
}

fn main() -> u8 {
  claim if run called { (result == 0) == (run returned _) }

  options = cli.read<Options>("bridge_awards") catch e { return cli.report(e) }
  run(options) catch failure {
    return match failure {
      :invalid(message) => report_error(1, message)
      :read_failed(message) => report_error(2, message)
      :write_failed(message) => report_error(3, message)
    }
  }

  0
}
