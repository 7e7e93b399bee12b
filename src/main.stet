// teapot [--seed N]
//
// Plays one bargain, reading and printing whole lines.
import cli
import io
import ./game { Game }
import ./market { Market }
import ./merchant { Merchant }

// No offer reaches the merchant except by these two, whose claims say which ones may.
claim never uses Merchant.answer except [Game.respond, Game.abandon]

// Haggle with a flea-market merchant who learns what you value.
data Options {
  seed: u64?,  // play this numbered stall, and not a random one
}

Options is cli.Cli { seed as "--seed N" }

fn main() -> u8 {
  options = cli.read<Options>("teapot") catch e { return cli.report(e) }
  play(options.seed else u64(Random.below(1_000_000))) catch e {
    return io.report(1, "teapot: {e}")
  }

  0
}

fn play(seed: u64) {
  var game = Game(Market(seed)), input = io.stdin()
  io.write_stdout("THROW IN THE TEAPOT (stall {seed})\n\n{game.opening()}\n")
  while not game.is_over() {
    reply = match input.read_line() {
      some(line) => game.respond(line.utf8_lossy())
      none => game.abandon()
    }

    io.write_stdout("{reply}\n")
  }
}
