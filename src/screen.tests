// Plays whole games, and judges them as a player would: by what was typed and what was printed.
// The lines, the reading of the screen and the judges are in screen/.
import random { Rng }
import ./deal { Feature }
import ./game { Game }
import ./market { Market }
import ./screen/day_judge { play_day }
import ./screen/lines {
  Line, angling_for_call_back, day_of_shopping, in_full, patient_lines, with_backs,
}
import ./screen/player { Finish, Player, play }
import ./screen/reading { printed_deal }

// A series plays the stalls from 0 up, with lines drawn from the seeds from `first_seed` up. Those
// are clear of the stalls' own seeds, so that the lines don't echo a stall's draws, and of each
// other, so that no two series type the same lines.
table Series       | size: Int | first_seed: Int {
  long_games       | 400       | 1000
  call_backs       | 200       | 2000
  long_days        | 150       | 3000
  games_going_back | 200       | 4000
  spelled_out      | 200       | 5000
  days_going_back  | 50        | 6000
}

fn Series.run<T>(self, at_stall: fn(u64, edit Rng) -> T) -> List<T> {
  List.filled_by(@size, number => {
    var rng = random.new(u64(@first_seed + number))
    at_stall(u64(number), edit rng)
  })
}

// The lines that struck a deal.
fn closing_lines(games: [Finish]) -> List<Line> {
  games.filter(game => game.screen.contains("shakes on it")).filter_map(game => game.line)
}

test "whatever is typed, what's printed keeps the rules" (seed: u64, lines: List<Line>) {
  _ = play(seed, lines)
}

test "long games keep the rules, and end in every way" {
  games = Series.long_games.run((seed, edit rng) => play(seed, patient_lines(edit rng)))
  deals = closing_lines(games)
  expect deals.count(line => line is :accepts) >= 20
  expect deals.count(line => line is :accepts_b) >= 20
  expect deals.count(line => line is :meets(_)) >= 20
  expect deals.count(line => line is :nudges(_) | :adds(_, _) | :drops(_, _)) >= 20
  expect deals.count(line => line is :nudges_b(_)) >= 5
  expect deals.count(line => line is :throws_in(_)) >= 5
  expect games.count(game => game.screen.contains("We're closed")) >= 20
  expect games.count(game => game.screen.contains("You walk off")) >= 20
  expect games.count(game => game.screen.contains("Patience left: you 0")) >= 20
}

test "games keep the rules after a call-back" {
  games = Series.call_backs.run((seed, edit rng) => {
    play(seed, angling_for_call_back(seed) + patient_lines(edit rng))
  })

  deals = closing_lines(games)
  expect deals.count(line => line is :accepts_b) >= 10
  expect deals.count(line => line is :meets(_)) >= 10
  expect deals.count(line => line is :nudges_b(_)) >= 5
}

test "games keep the rules when the player keeps going back" {
  games = Series.games_going_back.run((seed, edit rng) => {
    // She has then quoted anything from just her opening price to a call-back.
    opening = angling_for_call_back(seed)[..Int(seed % 4)]
    lines = patient_lines(edit rng)
    play(seed, opening + with_backs(edit rng, lines))
  })

  deals = closing_lines(games)
  expect deals.count(line => line is :accepts) >= 10
  expect deals.count(line => line is :nudges(_) | :adds(_, _) | :drops(_, _)) >= 10
}

// Plays the lines beside a game with no `back` and each offer in full. Returns what both replied.
fn replies_either_way(seed: u64, lines: [Line]) -> List<Text> {
  var plain = Game(Market(seed)), replies = List<Text>()
  var player = Player(plain, plain.opening())
  for line in lines {
    if player.game.is_over() { break }
    (text, intent) = line.said(player.seen)
    player.type_once(line)
    if line is :goes_back {
      _ = plain.respond("look")  // Either is a line in between, for a move that was held back.
      continue
    }

    stall = player.seen.stall
    spelled_out = if intent is :offering(offer) { in_full(stall, offer).0 } else { text }
    expect plain.respond(spelled_out) == player.screen and plain.bargain == player.game.bargain
    replies.push(player.screen)
  }

  replies
}

test "she answers as if the player had never gone back, and had spelled each offer out" {
  games = Series.spelled_out.run((seed, edit rng) => {
    offers = List.filled_by(2 + Int(seed % 4), _ => Line.adds(35, Feature.all[rng.below(9)]))
    replies_either_way(seed, with_backs(edit rng, offers + [Line.walks, Line.walks]))
  })

  replies = games.flat_map(game => game)
  for outcome in ["shakes on it", "split the difference", "You walk off", "She's annoyed"] {
    expect replies.count(reply => reply.contains(outcome)) >= 10
  }
}

// Drawn lines hardly ever hit on the best terms.
test "playing again for the best missed terms misses nothing" (seed: u64) {
  walkout = play(seed, [:walks]).screen
  best = printed_deal(walkout, "Missed", Market(seed).stall) else panic("there's always a deal")
  expect play(seed, [:offers(0, best.terms), :accepts]).screen.contains("You missed nothing")
}

test "whatever is typed in a day, what's printed keeps the rules" (
  seed: u64,
  stalls: [List<Line>; 3],
) {
  _ = play_day(seed, stalls)
}

test "long days keep the rules, and often run short of money" {
  left = Series.long_days.run((seed, edit rng) => play_day(seed, day_of_shopping(edit rng)))
  expect left.count(((purse, _)) => purse < 60) >= 20
  expect left.count(((_, credit)) => credit < 60) >= 20
}

test "days keep the rules when the player keeps going back" {
  _ = Series.days_going_back.run((seed, edit rng) => {
    var stalls = day_of_shopping(edit rng)
    for edit lines in stalls { lines = with_backs(edit rng, lines) }
    play_day(seed, stalls)
  })
}
