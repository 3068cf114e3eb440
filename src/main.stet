// Who Drank My Sap: a hidden-route duel between marmosets, played a line at a time.
import cli
import io
import ./session { Session }

// A hidden-route duel between marmosets.
data Options {
  seed: u32?,  // play the grove with this number
}

Options is cli.Cli { seed as "--seed NUMBER" }

// The replay is the only way for this module to see the rival's route, and no move follows it.
claim before Session.reply(_, _, _) { not Session.closing called }

// The end of the input ends the duel, as `quit` does.
fn play(seed: u32) {
  var session = Session.new(seed), input = io.stdin()
  Console.print(session.opening())
  while session.today() is some(day) and input.read_line() is some(line) {
    Console.print(session.reply(day, line.utf8_lossy()))
  }

  Console.print(session.closing())
}

fn main() -> u8 {
  options = cli.read<Options>("sap") catch e { return cli.report(e) }
  seed = options.seed else u32(Random.below(1_000_000))
  play(seed) catch e { return io.report(2, "sap: {e}") }
  0
}
