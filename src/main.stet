// Compares a running club's whole-lap bests with their fastest stretches, and ranks those.
import cli
import csv
import glue
import io
import ./board
import ./club { Member }
import ./distances { Distance }
import ./intake/runs_file
import ./lap_audit
import ./made_up
import ./records { Standings }
import ./report
import ./units { Km }

// Finds each member's fastest stretch, and shows which club records change hands.
type Command =
  | compare(file: cli.FileOrDash, CompareOptions)  // compare the runs in a CSV file
  | board(file: cli.FileOrDash, BoardOptions)      // rank the members at race distances
  | demo(CompareOptions)                           // compare the runs of a made-up club
  | sample                                         // print the made-up club's runs as CSV

data CompareOptions {
  km: List<Km>,  // a distance in whole kilometers, in place of 1, 5 and 10
}

data BoardOptions {
  distance: List<cli.AnyText>,  // mile, half, marathon, or one such as 800m, 1.5km or 10mi
  csv: Bool,                    // print only the rankings, for a spreadsheet
}

Command is cli.Cli
CompareOptions is cli.Cli { km as "--km N" }
BoardOptions is cli.Cli { distance as "--distance D" }

const usual_km: List<Km> = [1, 5, 10]

type Failure { exit_code: u8, message: LogLine }

fn read_club(file: cli.FileOrDash) -> List<Member> {
  bytes = io.reader_or_stdin(file.path()).read_all() catch e {
    fail Failure { exit_code: 2, message: "{e}" }
  }

  runs_file.parse(bytes) catch e {
    fail match e {
      runs_file.BadLine(bad) => Failure {
        exit_code: 1,
        message: "line {bad.line}: {bad.problem.message}",
      }
      csv.ParseError(bad) => Failure {
        exit_code: 1,
        message: "line {bad.line}: {bad.kind.message()}",
      }
    }
  }
}

fn comparison(members: [Member], options: CompareOptions) -> Text {
  var sections = List<Text>()
  for km in if options.km.is_empty() { usual_km } else { options.km } {
    standings = Standings.of(members, km) catch e {
      message: LogLine = match e {
        glue.LibraryError(error) => "the whole-lap function failed: {error.message}"
        lap_audit.WrongLaps(_) => "the whole-lap function's answer doesn't fit the recording"
      }

      fail Failure { exit_code: 3, message }
    }

    sections.push(report.section(members, standings))
  }

  sections.join("\n")
}

fn board_distances(given: [cli.AnyText]) -> List<Distance> {
  if given.is_empty() { return distances.usual }
  distances.in_order(given.map(text => {
    distances.parse(text.text())
      else fail Failure { exit_code: 2, message: "--distance has to be {distances.forms}" }
  }))
}

fn record_board(file: cli.FileOrDash, options: BoardOptions) -> Text {
  chosen = board_distances(options.distance)
  members = read_club(file)
  if options.csv { board.to_csv(members, chosen) } else { board.to_text(members, chosen) }
}

fn run(command: Command) {
  output = match command {
    :compare(file, options) => comparison(read_club(file), options)
    :board(file, options) => record_board(file, options)
    :demo(options) => comparison(made_up.members(), options)
    :sample => runs_file.to_csv(made_up.recorded())
  }

  io.write_stdout(output) catch e {
    fail Failure { exit_code: 3, message: "the output is incomplete: {e}" }
  }
}

fn main() -> u8 {
  command = cli.read<Command>("stretch") catch e { return cli.report(e) }
  run(command) catch failure {
    return io.report(failure.exit_code, "stretch: {failure.message}")
  }

  0
}
