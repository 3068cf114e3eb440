// Who Drank My Sap: a hidden-route duel between marmosets, played a line at a time.
import cli
import random
import ./grove { Grove }
import ./screens

// A hidden-route duel between marmosets.
data Options {
  seed: u32?,  // play the grove with this number
}

Options is cli.Cli { seed as "--seed NUMBER" }

fn main() -> u8 {
  options = cli.read<Options>("sap") catch e { return cli.report(e) }
  seed = options.seed else u32(Random.below(1_000_000))
  var rng = random.new(seed)
  Console.print(screens.map(Grove.grow(edit rng)))
  0
}
