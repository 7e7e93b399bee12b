// Plays a day, and judges what it adds to its bargains: the buyer, the money and the reckoning.
import ../day { Day }
import ../deal { Feature }
import ./debrief_judge { expect_fair_debrief }
import ./lines { Line }
import ./player { Player }
import ./reading { charge, dollars_in, gains_in, printed_deal }

// Returns what's left of the purse and the credit.
pub fn play_day(seed: u64, stalls: [List<Line>; 3]) -> (Int, Int) {
  var day = Day(seed), purse = 250, credit = 150, worths = Map<Text, Int>(), bought = Set<Text>()
  var rows = List<List<Int>>(), reckoning = ""
  for lines in stalls {
    expect_same_buyer(edit worths, day, bought)
    stall = day.game.bargain.market.stall
    (cards, added) = visit(edit day, (purse, credit), lines)
    struck = printed_deal(cards, "Result", stall)
    for good in Feature.all[..5] {
      if struck?.terms.includes(good) == true { bought.add(stall.name(good)) }
    }

    (paid, owed) = struck.map(deal => charge(deal)) else (0, 0)
    purse -= paid
    credit -= owed
    expect purse >= 0 and credit >= 0
    (you, her) = gains_in(cards.cut_text("  Result").1 else panic("no result"))
    left = cards.cut_text("you left").1.map(rest => dollars_in(rest)[0]) else 0
    rows.push([you, her, left, paid, owed])
    reckoning = added
  }

  rows.push(List.filled_by(5, column => rows.sum(row => row[column])))
  expect day.is_over() and reckoning.lines()[4..].map(row => dollars_in(row)) == rows
  (purse, credit)
}

// Judges the day's open stall as a game of its own, and then types the same lines into the day.
// Returns the screen that ended the bargain, and what the day added to it.
fn visit(edit day: Day, money: (Int, Int), lines: [Line]) -> (Text, Text) {
  var player = Player(day.game, day.opening(), money)
  player.play(lines + [Line.walks, Line.walks])
  expect_fair_debrief(player.screen, day.game.bargain.market, player.seen)

  var reply = ""
  for text in player.typed { reply = day.respond(text) }
  added = reply.strip_prefix(player.screen) else panic("the day played it differently")
  (player.screen, added)
}

// Checks that a stall's things are worth what they were before, and notes the new ones.
fn expect_same_buyer(edit worths: Map<Text, Int>, day: Day, bought: Set<Text>) {
  setup = day.game.bargain.market
  for feature in Feature.all {
    (name, worth) = (setup.stall.name(feature), setup.buyer.values.value(feature))
    expect worth == if bought.has(name) { 0 } else { worths.get_or_insert(name, worth) }
    expect (day.game.bargain.seller.guess.value(feature) == 0) == bought.has(name)
  }
}
