// ride-planner [FILE] [--rounds N] [--threads N]
//
// Reads a week's roads, volunteers and bookings, and prints a sheet for each volunteer.
import cli
import cores
import io
import system
import ./input
import ./search
import ./sheets

type ThreadCount = Int where it >= 1, "must be at least 1"

// Fits a week's booked rides into volunteers' days, and prints each driver's sheet.
data Options {
  file: cli.FileOrDash?,  // the week to plan (default: standard input)
  rounds: Size = 2000,    // search each day for N rounds
  threads: ThreadCount?,  // use at most N threads (default: one for each core)
}

Options is cli.Cli {
  file as "FILE", rounds as "-r --rounds N", threads as "-t --threads N"
}

fn main() -> u8 {
  // What's printed is the report of a plan for the week that was read. `report` only takes a plan
  // that keeps the rules.
  claim before io.reader_or_stdin(path) {
    any cli.read<Options> returned options { identical(path, options.file?.path()) }
  }

  claim before io.Reader.read_all(reader, _) {
    any io.reader_or_stdin(_) returned opened { identical(reader, opened) }
  }

  claim before input.read_week(text) {
    any io.Reader.read_all(_, _) returned bytes { text == bytes }
  }

  claim before sheets.report(week, _) {
    any input.read_week(_) returned entered { identical(week, entered) }
  }

  claim if result == 0 {
    (cli.read called and not cli.read returned _)
      or any sheets.report(_, _) returned report { io.printed() == report.bytes }
  }

  options = cli.read<Options>("ride-planner") catch e { return cli.report(e) }
  if options.threads is some(count) { cores.at_most(count) }

  bytes = io.reader_or_stdin(options.file?.path()).read_all() catch e { return complain(2, "{e}") }
  text = bytes.utf8() else return complain(1, "the input isn't UTF-8 text")
  week = input.read_week(text) catch mistake {
    return complain(1, "line {mistake.line}: {mistake.message}")
  }

  plan =
    search.plan_week(week, options.rounds, min(cores.count(), options.threads else cores.count()))
  io.with_stdout(print => print(sheets.report(week, plan))) catch e {
    return complain(3, "the output is incomplete: {e}")
  }

  0
}

fn complain(exit_code: u8, message: Str) -> u8 {
  io.report(exit_code, "ride-planner: {system.unquoted_line(message)}")
}
