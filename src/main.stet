// teapot [--day] [--seed N]
//
// Plays one bargain, or a day of three, reading and printing whole lines.
import cli
import io
import ./day { Day }
import ./game { Game }
import ./market { Market }
import ./merchant { Merchant }
import ./playable { Playable }

// No offer reaches the merchant except by these two, whose claims say which ones may.
claim never uses Merchant.answer except [Game.respond, Game.abandon]

// Haggle with a flea-market merchant who learns what you value.
data Options {
  day: Bool,   // play three stalls in a row, on one purse
  seed: u64?,  // play this numbered stall, and not a random one
}

Options is cli.Cli { seed as "--seed N" }

fn main() -> u8 {
  options = cli.read<Options>("teapot") catch e { return cli.report(e) }
  seed = options.seed else u64(Random.below(1_000_000))
  (if options.day { play_day(seed) } else { play_bargain(seed) }) catch e {
    return io.report(1, "teapot: {e}")
  }

  0
}

fn play_bargain(seed: u64) {
  var game = Game(Market(seed))
  play(edit game, "THROW IN THE TEAPOT (stall {seed})\n\n{game.opening()}")
}

fn play_day(seed: u64) {
  var day = Day(seed)
  play(edit day, day.opening())
}

fn play(edit played: any Playable, opening: Str) {
  var input = io.stdin()
  io.write_stdout("{opening}\n")
  while not played.is_over() {
    reply = match input.read_line() {
      some(line) => played.respond(line.utf8_lossy())
      none => played.abandon()
    }

    io.write_stdout("{reply}\n")
  }
}
