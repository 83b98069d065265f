import cli
import io
import ./canal { Canal }
import ./report { report }
import ./tournament { Tournament }

// Holds a ferry-towing tournament.
data Options {
  seed: Int = 1,  // chooses the canal's currents
}

Options is cli.Cli { seed as "--seed N" }

fn main() -> u8 {
  options = cli.read<Options>("ferry") catch e { return cli.report(e) }
  tournament = Tournament.play(Canal.from_seed(options.seed))
  io.write_stdout(report(tournament)) catch e { return io.report(1, "ferry: {e}") }
  0
}
