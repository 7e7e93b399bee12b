// teapot [--day] [--seed N]
//
// Plays one bargain, or a day of three, reading and printing whole lines.
import cli
import io
import ./day { Day }
import ./game { Game }
import ./market { Market }
import ./merchant { Merchant }

// No offer reaches the merchant except by these two, whose claims say which ones may.
claim never uses Merchant.answer except [Game.respond, Game.abandon]

// Haggle with a flea-market merchant who learns what you value.
data Options {
  day: Bool,   // play three stalls in a row, on one purse
  seed: u64?,  // play this numbered stall, and not a random one
}

Options is cli.Cli { seed as "--seed N" }

fn main() -> u8 {
  options = cli.read<Options>("teapot") catch e { return cli.report(e) }
  seed = options.seed else u64(Random.below(1_000_000))
  (if options.day { play_day(seed) } else { play(seed) }) catch e {
    return io.report(1, "teapot: {e}")
  }

  0
}

fn play(seed: u64) {
  var game = Game(Market(seed)), input = io.stdin()
  io.write_stdout("THROW IN THE TEAPOT (stall {seed})\n\n{game.opening()}\n")
  while not game.is_over() {
    reply = match input.read_line() {
      some(line) => game.respond(line.utf8_lossy())
      none => game.abandon()
    }

    io.write_stdout("{reply}\n")
  }
}

fn play_day(seed: u64) {
  var day = Day(seed), input = io.stdin()
  io.write_stdout("{day.opening()}\n")
  while not day.is_over() {
    reply = match input.read_line() {
      some(line) => day.respond(line.utf8_lossy())
      none => day.abandon()
    }

    io.write_stdout("{reply}\n")
  }
}
