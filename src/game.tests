import ./deal { Feature, Terms }
import ./fixtures { bluffing, offer, sample }

test "a counteroffer shows what it's worth to the player" {
  var game = Game(sample)

  expect game.respond("80 with teapot, tonight").lines().last_items(3) == [
    "  A: $155 for desk + teapot, tonight, cash (you +$45)",
    "  B: $165 for desk + teapot + gnome, tonight, cash (you +$41)",
    "You have patience for 7 more turns.",
  ]
}

test "her suggestion can be accepted" {
  var game = Game(sample)
  _ = game.respond("80 with teapot, tonight")
  _ = game.respond("accept b")
  expect game.bargain.ending == :struck(offer(165, [:teapot, :fourth_extra, :tonight]))
}

test "Saturday is no dearer than she has just asked for tonight" {
  var game = Game(Market(2203))
  _ = game.respond("96")
  expect game.respond("126 owl tonight").contains("A: $183 for desk + owl, tonight, cash")
  _ = game.respond("ask payment")
  expect game.respond("82 saturday").contains("A: $183 for desk + owl, saturday, cash")
}

test "looking, checking and mistakes cost nothing" {
  var game = Game(sample)
  expect game.respond("check 90 owl") == "  $90 for desk + owl, carry, cash (you +$55)\n"
  _ = game.respond(each("look", "help", "", "80 teapott", "80.5", "1 2", "no", "-desk"))
  expect game.bargain == Bargain(sample)
}

test "dropping something without naming a price doesn't hand her the deal" {
  var game = Game(sample)
  _ = game.respond("80 with teapot, tonight")
  expect game.respond(each("without the teapot", "throw in the teapot", "saturday"))
    .starts_with("Name a price")
  expect not game.is_over()
}

test "an offer at a loss has to be made twice running" {
  var game = Game(sample)
  expect game.respond("800").contains("worse for you than walking away")
  _ = game.respond("look")
  _ = game.respond("800")
  expect game.bargain == Bargain(sample)
  _ = game.respond("800")
  expect game.bargain.ending == :struck(offer(800))
}

test "the player is warned before she walks out" {
  var game = Game(sample)
  expect not game.respond("1").contains("nearly gone")
  expect game.respond("1").contains("nearly gone")
  expect game.respond("1").contains("We're closed")
}

test "a bluff sounds like a true attachment until the end" {
  var game = Game(bluffing)
  expect game.opening().contains("don't go making eyes at the teapot or the owl")
  ending = game.respond("walk")
  expect ending.contains("bluffing about the teapot")
  expect ending.contains("really did love the owl")
}

test "a question costs a turn and shows interest, and gives a clue to a bluff" {
  var game = Game(bluffing)
  expect game.respond("ask about the teapot").contains("thick with dust")
  expect game.respond("ask about the owl").contains("isn't a speck of dust")
  expect game.bargain.turns_left == 6 and game.bargain.seller.patience == 6
  expect game.bargain.seller.guess.value(:teapot) > Bargain(bluffing).seller.guess.value(:teapot)
}

test "the clue is sometimes wrong" {
  var game = Game(Market {
    ..sample,
    character: market.Character { ..sample.character, misleading: :third_extra },
  })

  expect game.respond("ask about the owl").contains("thick with dust")
}

test "control characters aren't echoed" {
  var game = Game(sample)
  expect not game.respond("\u{1b}[2J").contains("\u{1b}")
}

// Lines that a player might type, whatever is on the stall.
type Line = offers(u8, Terms) | nudges(u8) | nudges_b(u8) | asks(Feature) | says(Word)

table Word | text: Str {
  accept   | "accept"
  accept_b | "accept b"
  walk     | "walk"
  look     | "look"
  nonsense | "70 with haddock"
}

fn Line.text(self, game: Game) -> Text {
  stall = game.bargain.market.stall
  match self {
    :offers(price, terms) => {
      signs =
        Feature.all[1..].map(f => "{if terms.includes(f) { "+" } else { "-" }}{stall.name(f)}")
      "{price} {signs.join(" ")}"
    }
    :nudges(percent) => "{game.bargain.seller.quote.price * (50 + percent % 50) / 100}"
    :nudges_b(price) => "b {price}"
    :asks(feature) => "ask {stall.name(feature)}"
    :says(word) => word.text
  }
}

// Reads the two gains from a row such as "Missed  +$3  -$20  $90 for desk, carry, cash".
fn gains_in(row: Str) -> (Int, Int) {
  numbers = row.words().filter_map(word => word.replace("$", "").to_int())
  (numbers[0], numbers[1])
}

// Works out the same from the row's price and terms, and the revealed values.
fn gains_from_values(row: Str, screen: Str) -> (Int, Int) {
  (_, some(terms)) = row.cut_text(" for ") else return (0, 0)
  price = row.words().filter_map(word => word.replace("$", "").to_int())[2]
  var yours = 0, hers = 0
  for line in screen.lines() {
    [name, to_you, to_her, _, _] = line.words().list() else continue
    if not terms.replace(",", "").words().has(name) { continue }
    yours += to_you[1..].to_int() else panic("not a value")
    hers += to_her[1..].to_int() else panic("not a value")
  }

  (yours - price, price - hers)
}

fn expect_fair_debrief(screen: Str) {
  rows = screen.lines().filter(line => line.starts_with("  Result") or line.starts_with("  Missed"))
  for row in rows { expect gains_in(row) == gains_from_values(row, screen) }
  (you, her) = gains_in(rows[0])
  expect her >= 0
  for row in rows[1..] {
    (you_could, she_could) = gains_in(row)
    expect you_could >= you and she_could >= her and you_could + she_could > you + her
  }

  expect screen.contains("You missed nothing") == (rows.size == 1)
}

test "whatever is typed, what's printed keeps the rules" (seed: u64, lines: List<Line>) {
  var game = Game(Market(seed)), screen = game.opening(), was_warned = false
  for line in lines {
    if game.is_over() { break }
    was_warned = was_warned or screen.contains("patience is nearly gone")
    before = game.bargain.seller.quote
    screen = game.respond(line.text(game))
    after = game.bargain.seller.quote
    if after.terms == before.terms { expect after.price <= before.price }
    if screen.contains("We're closed") { expect was_warned }
  }

  if not game.is_over() { screen = game.abandon() }
  expect_fair_debrief(screen)
  expect game.bargain.market == Market(seed)
}
