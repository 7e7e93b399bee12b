import ./typing { after, to_call_back, to_cash_suggestion, to_second_counter }

fn Day.worth(self, name: Str) -> Int {
  setup = @game.bargain.market
  setup.buyer.values.value(setup.stall.feature_named(name) else panic("it's not on the stall"))
}

fn route(seed: u64) -> List<u64> {
  var day = Day(seed), numbers = List<u64>()
  while not day.is_over() {
    numbers.push(day.stall_number)
    _ = day.respond("walk")
  }

  numbers
}

test "the route skips a merchant or a piece that was met, and goes on past the largest number" {
  expect route(1) == [1, 2, 4]
  expect route(2) == [2, 3, 4]
  expect route(u64.max_value()) == [u64.max_value(), 1, 4]
}

test "each later stall is the first whose merchant and main piece are both new" (seed: u64) {
  var met = Set<Text>(), expected = List<u64>(), number = seed
  while expected.size < 3 {
    stall = Market(number).stall
    if not met.has(stall.merchant_name) and not met.has(stall.goods[0].title) {
      met.extend([stall.merchant_name, stall.goods[0].title])
      expected.push(number)
    }

    number = number +% 1
  }

  expect route(seed) == expected
}

test "the first stall explains the day, and a later one has heard of you" {
  var day = Day(1)
  expect day.opening().lines().first_items(5) == [
    "THROW IN THE TEAPOT (day 1, stall 1 of 3)",
    "",
    "One purse has to last three stalls. Cash comes out of it, and what you pay next",
    "month comes out of your credit. The merchants talk to each other.",
    "",
  ]
  expect day.opening().contains("look, help, quit") and not day.opening().contains("Word of you")

  second = day.respond("walk")
  expect second.contains("table.\n\nTHROW IN THE TEAPOT (day 1, stall 2 of 3)\n\nYou've stopped")
  expect second.contains("$20\n\nWord of you has got here first.\n\nThe market is quiet.")
}

test "the next stall opens however a bargain ends, unless the player quits" {
  var day = after(Day(1), ["10", "10", "10", "10", "10"])
  expect day.respond("10").starts_with("\"We're closed.\"")
  expect day.stall_number == 2 and not day.is_over()

  var silent = copy day
  last = day.respond("quit")
  expect last.contains("CARDS ON THE TABLE") and not last.contains("stall 3 of 3")
  expect silent.abandon() == last
  expect day.is_over() and silent.is_over()
}

test "things keep their first worth, and a good that was bought is worth nothing" {
  var day = after(Day(1), to_call_back + ["107"])
  expect ["teapot", "portrait", "owl", "tonight", "later"].map(name => day.worth(name))
    == [11, 0, 17, 39, 20]
  _ = day.respond("accept")
  expect day.worth("mirror") == 35  // It was last seen at the first stall, and alone it's $34.
}

test "the third merchant knows what was bought from the first" {
  day = after(Day(2), ["170 with teapot", "walk"])
  expect day.worth("teapot") == 0 and day.game.bargain.seller.guess.value(:teapot) == 0
}

test "each deal comes out of the purse and credit for the rest of the day" {
  var day = after(Day(3), ["301 half"])
  expect day.respond("301 half").contains("\nPurse $99, credit $0.\n")
  expect day.respond("accept").contains("\nPurse $4, credit $0. You can't pay for A.\n")
  expect day.respond(each("1 later", "5")).ends_with("that. Purse $4, credit $0.\n")
}

test "if nobody has heard an offer or a question, she plays as she does alone" {
  var day = after(Day(2), ["accept", "accept", "accept"]), alone = Game(Market(4))
  for line in ["90 with birdcage mirror later", "100 without mirror birdcage"] {
    _ = day.respond(line)
    _ = alone.respond(line)
    (her, usual) = (day.game.bargain.seller, alone.bargain.seller)
    expect (her.quote, her.suggestion, her.guess) == (usual.quote, usual.suggestion, usual.guess)
  }

  expect day.game.bargain.seller.quote.price == 128
}

test "back keeps to this stall's terms, and includes those that can't be paid for" {
  var day = after(Day(1), to_second_counter + ["accept"])
  expect day.respond("back") == "There's nothing to go back to.\n"
  day = after(day, ["95", "100"])
  expect day.respond("back").lines() == [
    "  A: $129 for telescope, tonight, cash (you +$37)",
    "  B: $119 for telescope, carry, later (you +$28)",
    "Purse $125, credit $150. You can't pay for A.",
    "You have patience for 5 more turns.",
  ]
  expect day.respond("accept").lines() == [
    "  $129 for telescope, tonight, cash (you +$37)",
    "You can't pay for that. Purse $125, credit $150.",
  ]
}

test "a line that breaks a rule about wording gets that answer, whatever the player can pay" {
  var day = after(Day(23), to_cash_suggestion)
  before = day
  for line in ["no b, 150", "300? no!"] {
    expect day.respond(line)
      == "She can't tell what you're turning down. Say only what you're offering.\n"
  }

  expect day.respond("150 pay tonight").starts_with("Pay cash, half or later.")
  expect day == before
  expect day.respond("150").contains("Purse $250, credit $0.")
}

test "the line after a bargain ends is played at the next stall" {
  var day = after(Day(1), to_call_back + ["107"])
  expect day.respond("accept").contains("$115 for telescope, carry, cash\n  Missed")
}
