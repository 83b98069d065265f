import cli
import io
import system
import ./canal { Canal }
import ./contestants { Contestant }
import ./guest_file { BadLine }
import ./lineup { Lineup }
import ./poster
import ./report { report }
import ./tournament { Tournament }

// Holds a ferry-towing tournament, prints the results, and saves them as an animated SVG.
data Options {
  seed: Int = 388,    // chooses the canal's currents
  guests: cli.File?,  // enters up to four strongwomen of your own
  follow: Text?,      // lists this woman's results, and replays one of her matches
  out: cli.File?,     // where to save the picture, in place of ferry.svg
}

Options is cli.Cli {
  seed as "--seed N", guests as "--guests FILE", follow as "--follow NAME", out as "-o --out FILE"
}

data WrongOption { problem: Text }

fn main() -> u8 {
  options = cli.read<Options>("ferry") catch e { return cli.report(e) }
  run(options) catch e {
    return match e {
      BadLine(bad) => io.report(2, "ferry: line {bad.number}: {system.unquoted_line(bad.problem)}")
      WrongOption(wrong) => io.report(2, "ferry: {system.unquoted_line(wrong.problem)}")
      io.Error(error) => io.report(1, "ferry: {error}")
    }
  }

  0
}

fn run(options: Options) {
  path: Path = if options.out is some(file) { file.path() } else { "ferry.svg" }
  if would_meet_report(path) {
    fail WrongOption { problem: "the picture can't go to standard output, where the report goes" }
  }

  lineup = if options.guests is some(file) { read_guests(file.path(), path) } else { Lineup() }
  followed: Contestant? = if options.follow is some(name) {
    entrant_named(name, lineup)
  } else {
    none
  }

  tournament = Tournament.play(Canal.from_seed(options.seed), lineup)
  io.save(path, poster.svg(tournament, options.seed, followed))
  io.write_stdout(report(tournament, followed))
}

fn would_meet_report(picture: Path) -> Bool {
  if io.is_same_file(picture, "/dev/stdout") { return not is_dev_null(picture) }

  // This is a name for the terminal, though it counts as a file of its own.
  Terminal.is_terminal(:output) and io.exists(picture) and io.real_path(picture) == "/dev/tty"
}

// A link doesn't count, since /dev/stdout is one.
fn is_dev_null(path: Path) -> Bool {
  io.stat_no_follow(path)?.kind == :char_device and io.real_path(path) == "/dev/null"
}

fn read_guests(file: Path, picture: Path) -> Lineup {
  lineup = guest_file.parse(io.read(file))
  if io.is_same_file(file, picture) {
    fail WrongOption { problem: "the picture would replace the guests' file" }
  }

  lineup
}

fn entrant_named(name: Str, lineup: Lineup) -> Contestant {
  entrants = lineup.entrants()
  entrants.first_where(woman => woman.name() == name) else {
    names = entrants.map(woman => woman.name()).join(", ")
    fail WrongOption { problem: "nobody is called \"{name}\". The entrants are {names}" }
  }
}
