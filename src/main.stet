import cli
import io
import ./canal { Canal }
import ./poster
import ./report { report }
import ./tournament { Tournament }

// Holds a ferry-towing tournament, prints the results, and saves them as an animated SVG.
data Options {
  seed: Int = 388,  // chooses the canal's currents
  out: cli.File?,   // where to save the picture, in place of ferry.svg
}

Options is cli.Cli { seed as "--seed N", out as "-o --out FILE" }

fn main() -> u8 {
  options = cli.read<Options>("ferry") catch e { return cli.report(e) }
  run(options) catch e { return io.report(1, "ferry: {e}") }
  0
}

fn run(options: Options) {
  tournament = Tournament.play(Canal.from_seed(options.seed))
  path: Path = if options.out is some(file) { file.path() } else { "ferry.svg" }
  io.save(path, poster.svg(tournament, options.seed))
  io.write_stdout(report(tournament))
}
