// Types lines into a game, and has each reply judged.
import ../game { Game }
import ../market { Market }
import ./debrief_judge { expect_fair_debrief }
import ./lines { Line }
import ./reading { Seen }
import ./reply_judge { Reply, expect_fair_reply, expect_true_money }

pub data Player {
  game: Game,
  seen: Seen,
  screen: Text,  // The latest.
  typed: List<Text> = [],
  last_line: Line? = none,
}

pub fn Player.new(take game: Game, opening: Str, money: (Int, Int)? = none) -> Player {
  seen = Seen(game.bargain.market.stall, opening, money)
  expect_true_money(seen, opening)
  Player { game, seen, screen: opening }
}

pub fn Player.type_once(edit self, line: Line) {
  (text, intent) = line.said(@seen)
  before = @game.bargain
  @screen = @game.respond(text)
  @typed.push(text)
  @last_line = line

  reply = Reply { line, intent, screen: @screen, is_free: @game.bargain == before }
  expect_fair_reply(@seen, before.market.buyer.values, reply)
  @seen.read(intent, @screen)
}

// Stops when the bargain ends.
pub fn Player.play(edit self, lines: [Line]) {
  for line in lines {
    if @game.is_over() { return }
    @type_once(line)
    if @seen.held is not none and line.is_insisted_on() { @type_once(line) }
  }
}

// The last line that was played, and the screen that ended the game.
pub data Finish { line: Line?, screen: Text }

// Plays a bargain to its end, and judges its debrief too.
pub fn play(seed: u64, lines: [Line]) -> Finish {
  setup = Market(seed)
  game = Game(setup)
  var player = Player(game, game.opening())
  player.play(lines)
  screen = if player.game.is_over() { player.screen } else { player.game.abandon() }
  expect_fair_debrief(screen, setup, player.seen)
  expect player.game.bargain.market == setup
  Finish { line: player.last_line, screen }
}
