// Judges the cards on the table: the values, the gains and the missed deals.
import ../deal { Deal, Delivery, Feature, Payment, Terms }
import ../market { Market }
import ./reading { Seen, dollars_in, gains_in, printed_deal }

pub fn expect_fair_debrief(screen: Str, setup: Market, seen: Seen) {
  expect_true_values(screen, setup)
  rows = screen.lines().filter(line => line.starts_with("  Result") or line.starts_with("  Missed"))
  for row in rows { expect gains_in(row) == gains_from_values(row, screen) }
  (you, her) = gains_in(rows[0])
  expect her >= 0
  for row in rows[1..] {
    (you_could, she_could) = gains_in(row)
    expect you_could >= you and she_could >= her and you_could + she_could > you + her
    expect printed_deal(row, "Missed", setup.stall) is some(missed)
      and not seen.is_short_for(missed)
  }

  expect screen.contains("You missed nothing") == (rows.size == 1)

  // The first missed deal is the best one. If none is shown, the result was.
  (your_best, her_best) = gains_in(rows.get(1) else rows[0])
  expect your_best + her_best
    == if seen.money is none {
      most_to_gain(setup)
    } else {
      most_within_reach(setup, seen, you, her)
    }

  expect rows.size <= 4
}

fn expect_true_values(screen: Str, setup: Market) {
  rows = screen.lines().map(line => line.words().list().join(" "))
  for feature in Feature.all {
    (yours, hers) = (setup.buyer.values.value(feature), setup.character.values.value(feature))
    expect rows.any(row => row.starts_with("{setup.stall.name(feature)} ${yours} ${hers} "))
  }
}

// Works out a row's two gains from its price and terms, and the revealed values.
fn gains_from_values(row: Str, screen: Str) -> (Int, Int) {
  (_, some(terms)) = row.cut_text(" for ") else return (0, 0)
  price = dollars_in(row)[2]
  var yours = 0, hers = 0
  for line in screen.lines() {
    [name, _, _, _, _] = line.words().list() else continue
    if not terms.replace(",", "").words().has(name) { continue }
    [to_you, to_her, _, _] = dollars_in(line) else panic("not a row of values")
    yours += to_you
    hers += to_her
  }

  (yours - price, price - hers)
}

// The most that the two sides could gain between them, found one topic at a time.
fn most_to_gain(setup: Market) -> Int {
  shares = Feature.all.map(f => setup.buyer.values.value(f) - setup.character.values.value(f))
  [piece, .., saturday, tonight, half, later] = shares else panic("there are nine features")
  piece
    + shares[1..5].sum(extra => max(extra, 0))
    + max(max(saturday, tonight), 0)
    + max(max(half, later), 0)
}

// The same, by trying every deal that the player could pay for and that leaves neither worse off.
fn most_within_reach(setup: Market, seen: Seen, you: Int, her: Int) -> Int {
  var most = you + her
  for number in 0..144 {
    extras = [(number & 1) > 0, (number & 2) > 0, (number & 4) > 0, (number & 8) > 0]
    terms = Terms {
      extras,
      delivery: Delivery.all[number / 48],
      payment: Payment.all[number / 16 % 3],
    }

    (yours, hers) = (setup.buyer.values.total(terms), setup.character.values.total(terms))
    var price = 0
    while not seen.is_short_for(Deal { terms, price }) {
      if yours - price >= you and price - hers >= her { most = max(most, yours - hers) }
      price += 1
    }
  }

  most
}
