import cli
import ./canal { Canal }

// Holds a ferry-towing tournament.
data Options {
  seed: Int = 1,  // chooses the canal's currents
}

Options is cli.Cli { seed as "--seed N" }

fn main() -> u8 {
  options = cli.read<Options>("ferry") catch e { return cli.report(e) }
  Console.print("Cross currents: {Canal.from_seed(options.seed).cross_currents}")
  0
}
