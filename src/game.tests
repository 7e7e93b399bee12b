// Single bargains, a few lines at a time. The answers and helpers come first, and then the tests of
// each rule under its own heading.
import ./fixtures { bluffing, offer, sample, with_funds }
import ./typing {
  after, to_call_back, to_cash_suggestion, to_clock_counter, to_first_counter, to_second_counter,
}

const loss_warning = "That's worse for you than walking away. Say it again if you mean it."
const low_warning = "That's the whole price, and under half the tags. Say it again if you mean it."

const nothing_earlier = "There's nothing to go back to.\n"
const stray_no = "She can't tell what you're turning down. Say only what you're offering."
const nothing_named = "Name the thing that you want to add or drop."
const needs_time = "Say when to deliver it: saturday or tonight."

const paying_by_time =
  "Pay cash, half or later. If you mean delivery, say \"deliver\" before the time."

fn Game.insist(edit self, line: Str) -> Text {
  expect @respond(line).contains("Say it again")
  @respond(line)
}

// The line gets just this answer, and changes nothing that she knows or that's on the table.
fn Game.expect_refusal(edit self, line: Str, answer: Str) {
  (bargain, a) = (@bargain, @a)
  expect @respond(line) == "{answer}\n"
  expect @bargain == bargain and @a == a
}

// She has quoted $80 for the trunk, $125 with the portrait tonight, and $160 with the teapot too.
fn out_of_patience() -> Game {
  questions = ["ask teapot", "ask clock", "ask mirror", "ask delivery", "ask payment"]
  after(Game(Market(1)), to_second_counter + questions)
}

// She has thrown in a teapot whose tag is so high that B is under half the tags.
fn with_very_low_b(patience: market.Patience) -> Game {
  var setup = bluffing
  setup.stall.goods[1].tag = 200
  setup.buyer.patience = patience
  after(Game(setup), ["50", "56", "60", "64"])
}

// --- Her counteroffers ---

test "a counteroffer shows what it's worth to the player" {
  var game = Game(sample)

  expect game.respond("80 with teapot, tonight").lines().last_items(3) == [
    "  A: $155 for desk + teapot, tonight, cash (you +$45)",
    "  B: $165 for desk + teapot + gnome, tonight, cash (you +$41)",
    "You have patience for 7 more turns.",
  ]
}

test "her suggestion can be accepted" {
  var game = Game(sample)
  _ = game.respond("80 with teapot, tonight")
  _ = game.respond("accept b")
  expect game.bargain.ending == :struck(offer(165, [:teapot, :fourth_extra, :tonight]))
}

test "Saturday is no dearer than she has just asked for tonight" {
  var game = Game(Market(2203))
  _ = game.respond("96")
  expect game.respond("126 owl tonight").contains("A: $183 for desk + owl, tonight, cash")
  _ = game.respond("ask payment")
  expect game.insist("82 saturday").contains("A: $183 for desk + owl, saturday, cash")
}

test "the player is warned before she walks out" {
  var game = Game(sample)
  expect not game.insist("1").contains("nearly gone")
  expect game.insist("1").contains("nearly gone")
  expect game.insist("1").contains("We're closed")
}

// --- Questions and bluffs ---

test "a bluff sounds like a true attachment until the end" {
  var game = Game(bluffing)
  expect game.opening().contains("don't go making eyes at the teapot or the owl")
  ending = game.respond("walk")
  expect ending.contains("bluffing about the teapot")
  expect ending.contains("really did love the owl")
}

test "a question costs a turn and shows interest, and gives a clue to a bluff" {
  var game = Game(bluffing)
  expect game.respond("ask about the teapot").contains("thick with dust")
  expect game.respond("ask about the owl").contains("isn't a speck of dust")
  expect game.bargain.turns_left == 6 and game.bargain.seller.patience == 6
  expect game.bargain.seller.guess.value(:teapot) > Bargain(bluffing).seller.guess.value(:teapot)
}

test "the clue is sometimes wrong" {
  var game = Game(Market {
    ..sample,
    character: market.Character { ..sample.character, misleading: :third_extra },
  })

  expect game.respond("ask about the owl").contains("thick with dust")
}

// --- Lines that cost nothing, or that could be misread ---

test "looking, checking and mistakes cost nothing" {
  var game = Game(sample)
  expect game.respond("check 90 owl") == "  $90 for desk + owl, carry, cash (you +$55)\n"
  _ = game.respond(each("look", "help", "", "80 teapott", "80.5", "1 2", "no", "-desk"))
  expect game.bargain == Bargain(sample)
}

test "control characters aren't echoed" {
  var game = Game(sample)
  expect not game.respond("\u{1b}[2J").contains("\u{1b}")
}

test "dropping something without naming a price doesn't hand her the deal" {
  var game = Game(sample)
  _ = game.respond("80 with teapot, tonight")
  expect game.respond(each("without the teapot", "throw in the teapot", "saturday"))
    .starts_with("Name a price")
  expect not game.is_over()
}

test "half in cash isn't taken for all in cash" {
  start = after(Game(Market(1)), to_first_counter)
  line = each("130, pay half in cash", "130, pay half later")
  expect after(start, [line]).bargain == start.bargain
}

test "asking her to drop $10 isn't an offer of $10" {
  start = after(Game(Market(1)), to_first_counter)
  played = after(start, ["drop 10", "drop 10", "plus 5", "plus 5"]).bargain
  expect played.ending is none
  expect played == start.bargain
}

// --- The rules about wording ---

test "lines that keep the rules about wording are understood" {
  var game = after(Game(Market(1)), to_first_counter)
  for (line, appraisal) in [
    ("no, no, 130", "$130 for trunk + portrait, tonight, cash (you +$24)"),
    ("no - 130", "$130 for trunk + portrait, tonight, cash (you +$24)"),
    ("130 no portrait", "$130 for trunk, tonight, cash (you -$14)"),
    ("130 with no portrait", "$130 for trunk, tonight, cash (you -$14)"),
    ("no, b 150", "$150 for trunk + teapot + portrait, tonight, cash (you +$15)"),
    ("130 for it", "$130 for trunk + portrait, tonight, cash (you +$24)"),
    ("deliver the trunk saturday for 130", "$130 for trunk + portrait, saturday, cash (you +$8)"),
    ("130 deliver tonight, pay later", "$130 for trunk + portrait, tonight, later (you +$44)"),
  ] {
    expect game.respond("check {line}") == "  {appraisal}\n"
  }
}

test "turning her down doesn't give up the thing that's asked for" {
  start = after(Game(Market(1)), to_first_counter)
  played = after(start, [each("no, the portrait for 115", "no, tonight for 115")]).bargain
  expect played.ending is none
  expect played == after(start, ["115"]).bargain
}

test "turning her price down doesn't buy at that price, even after her last word" {
  var game = after(Game(Market(1)), to_first_counter)
  for line in ["136? no!", "b? 160? no!", "no 136", "tonight? no, 130", "check 130? no!"] {
    game.expect_refusal(line, stray_no)
  }

  expect game.respond("no, 90").contains("A: $125 for trunk + portrait, tonight, cash")
  expect game.respond("walk").contains("A: $107 for trunk + portrait, tonight, cash")
  game.expect_refusal("107? no!", stray_no)
  expect game.respond("107").contains("you 5 of 7, Madame Zelenka 3 of 5")
  expect game.bargain.ending == :struck(offer(107, [:fourth_extra, :tonight]))
}

test "turning down B or cash doesn't offer it" {
  var game = after(Game(Market(23)), to_cash_suggestion)
  for line in ["no b, 150", "b? no, 150", "no b, a 150", "cash? no, 150"] {
    game.expect_refusal(line, stray_no)
  }

  _ = game.respond("150")
  expect game.bargain.ending == :struck(offer(150, [:later]))
}

test "asking her to add or drop \"it\" doesn't strike a deal that ignores the request" {
  var game = after(Game(Market(1)), to_second_counter + ["105"])
  for line in ["116 and throw it in", "116, the portrait, drop it", "check 130 add it"] {
    game.expect_refusal(line, nothing_named)
  }

  _ = game.respond("116 and throw the clock in")
  expect game.bargain.ending == :struck(offer(116, [:second_extra, :fourth_extra, :tonight]))
}

test "doing without B doesn't offer for B" {
  var game = after(Game(Market(23)), to_cash_suggestion)
  game.expect_refusal("150 without b", nothing_named)
}

test "asking for delivery doesn't strike a deal without it" {
  var game = Game(Market(1))
  for line in ["76 and deliver it", "76 deliver", "76, deliver it please"] {
    game.expect_refusal(line, needs_time)
  }

  expect game.respond("76 and deliver it tonight").contains("A: $117 for trunk, tonight, cash")
}

test "a time to pay isn't taken for a time to deliver, nor the other way round" {
  var game = after(Game(Market(1)), to_first_counter)
  for line in ["130 pay saturday", "pay 130 saturday", "130 pay half saturday"] {
    game.expect_refusal(line, paying_by_time)
  }

  game.expect_refusal("130 deliver later", needs_time)
  expect game.respond("check 130 pay half, deliver saturday")
    == "  $130 for trunk + portrait, saturday, half (you +$18)\n"
  _ = game.respond("130")
  expect game.bargain.ending == :struck(offer(130, [:fourth_extra, :tonight]))
}

// --- Saying a move twice ---

test "an offer at a loss has to be made twice running" {
  var game = Game(sample)
  expect game.respond("800").contains("worse for you than walking away")
  _ = game.respond("look")
  _ = game.respond("800")
  expect game.bargain == Bargain(sample)
  _ = game.respond("800")
  expect game.bargain.ending == :struck(offer(800))
}

test "a late deal that loses money is struck on the repeat" {
  var game = out_of_patience()
  _ = game.insist("80 without portrait carry")
  expect game.bargain.ending == :struck(offer(80))
}

test "an offer under half the tags has to be made twice running, in any words" {
  var game = Game(Market(1))
  held = game.respond("39")
  expect held.lines() == ["  $39 for trunk, carry, cash (you +$38)", low_warning]
  _ = game.respond(each("check 39", "look", "", "haddock", "38", "39 teapot", "accept"))
  expect game.respond("39") == held
  expect game.bargain == Bargain(Market(1))
  expect game.respond(each("39", "offer $39 cash")).contains("She's offended")
  expect game.respond("39") == held
}

test "a price that was meant for one thing is held back before it can insult her" {
  var game = after(Game(Market(1)), to_first_counter)
  before = game.bargain
  expect game.respond("add the teapot for 10").lines()
    == ["  $10 for trunk + teapot + portrait, tonight, cash (you +$155)", low_warning]
  expect game.respond("throw in the teapot for 5").lines()
    == ["  $5 for trunk + teapot + portrait, tonight, cash (you +$160)", low_warning]
  expect game.bargain == before

  game = after(game, ["90", "105", "accept"])
  expect game.bargain.ending == :struck(offer(116, [:fourth_extra, :tonight]))
}

test "half the tags is played at once, even if it insults her by her own value" {
  var game = Game(Market(1))
  expect game.respond("check 39") == "  $39 for trunk, carry, cash (you +$38)\n"
  _ = game.insist("39")
  expect game.respond("40").contains("A: $79 for trunk, carry, cash")

  game = Game(Market(1))
  expect game.respond("68 with mirror later").contains(low_warning)  // The tags come to $137.
  expect game.respond("69 with mirror later").contains("She's offended")
}

test "her own price under half the tags is only held back as an offer, while haggling" {
  var haggling = with_very_low_b(5), late = with_very_low_b(4), accepting = with_very_low_b(5)
  b = haggling.bargain.seller.suggestion?.deal else panic("she's restless")
  expect haggling.respond("b {b.price}").contains(low_warning)
  _ = haggling.respond("b {b.price}")
  _ = late.respond("b {b.price}")
  _ = accepting.respond("accept b")
  expect [haggling, late, accepting].all(game => game.bargain.ending == :struck(b))
}

test "a very low offer that also loses money gets only that warning, and needs one repeat" {
  values = deal.Values { by_feature: [20; 9] }
  var game = Game(Market { ..sample, buyer: market.Buyer { ..sample.buyer, values } })
  expect game.respond("30").lines() == ["  $30 for desk, carry, cash (you -$10)", loss_warning]
  expect game.respond("30").contains("She's offended")
}

test "an offer above her price is struck with no warning" {
  var game = after(Game(Market(1)), to_first_counter)
  _ = game.respond("150")
  expect game.bargain.ending == :struck(offer(150, [:fourth_extra, :tonight]))
}

test "only the same kind of move confirms one, and a refusal is a line in between" {
  var game = Game(Market(1))
  for line in ["accept", "80", "accept", "80"] { expect game.respond(line).contains(loss_warning) }
  game.expect_refusal("80? no!", stray_no)
  expect game.respond("80").contains(loss_warning)
  _ = game.respond("$80 cash")
  expect game.bargain.ending == :struck(offer(80))
}

test "a deal that can't be paid for is a line in between" {
  var game = Game(with_funds(sample, 250, 150))
  expect game.respond("301 half").contains(loss_warning)
  expect game.respond(each("302 half", "check 251")).contains("You can't pay for that.")
  _ = game.insist("301 half")
  expect game.bargain.ending == :struck(offer(301, [:half]))
}

test "back is a line in between even with nothing to go back to" {
  var game = Game(Market(1))
  line = each("accept", "39")
  held = game.respond(line)
  expect game.respond("back") == nothing_earlier
  expect game.respond(line) == held and held.contains("Say it again")
}

// --- Late offers and call-backs ---

test "her earlier prices stand when the player's patience is gone" {
  var game = out_of_patience()
  expect game.respond("300 with mirror").lines() == [
    "  A: $125 for trunk + portrait, tonight, cash (you +$29)",
    "Your patience is gone. Accept, or walk.",
  ]
  expect game.respond("80 without portrait carry").lines()
    == ["  $80 for trunk, carry, cash (you -$3)", loss_warning]
  expect game.respond("160 with teapot").contains("you 0 of 7, Madame Zelenka 3 of 5")
  expect game.bargain.ending == :struck(offer(160, [:teapot, :fourth_extra, :tonight]))
}

test "after a call-back, offering her price is like accepting, and less is turned away" {
  var game = after(Game(Market(1)), to_call_back)
  var accepting = copy game
  for line in ["10", "106", "107 with teapot"] {
    expect game.respond(line).lines() == [
      "  A: $107 for trunk + portrait, tonight, cash (you +$47)",
      "That's her last word. Accept, or walk.",
    ]
  }

  expect game.respond("107") == accepting.respond("accept")
  expect game.bargain.ending == :struck(offer(107, [:fourth_extra, :tonight]))
  expect game.bargain == accepting.bargain
}

test "B outlasts a call-back, and isn't pitched again" {
  var game = after(Game(Market(1)), ["48", "58"])
  last_word = [
    "  A: $67 for trunk, carry, cash (you +$10)",
    "  B: $96 for trunk, tonight, cash (you +$20)",
    "That's her last word. Accept, or walk.",
  ]
  expect game.respond("walk").lines()[1..] == last_word
  expect game.respond("look").lines().last_items(3) == last_word
  expect game.respond("check b 95") == "  $95 for trunk, tonight, cash (you +$21)\n"
  expect game.respond("b 95").lines() == last_word
  _ = game.respond(each("accept b", "b 96"))
  expect game.bargain.ending == :struck(offer(96, [:tonight]))
}

test "B goes if the call-back gives all that it does for no more" {
  var game = after(Game(Market(20)), ["99 with banjo teapot"])
  expect game.respond("109").contains("B: $172 for armchair + banjo, carry, cash")
  expect game.respond("walk").lines()[1..] == [
    "  A: $160 for armchair + teapot + banjo, carry, cash (you +$62)",
    "That's her last word. Accept, or walk.",
  ]
  expect game.respond("accept b") == "She has no suggestion B on the table.\n"
  _ = game.respond("accept")
  expect game.bargain.ending == :struck(offer(160, [:teapot, :fourth_extra]))
}

test "a B that gives less than the call-back stays if it's a dollar cheaper" {
  (price, b) = each(("113", 155), ("114", 153))
  var game = after(Game(Market(20)), ["99 with banjo teapot"])
  expect game.respond(price).contains("B: ${b} for armchair + banjo")
  last_word = game.respond("walk")
  expect last_word.contains("A: $154 for armchair + teapot + banjo")
  expect last_word.contains("B:") == (b < 154)
}

// --- The purse and the credit ---

test "the purse and credit are shown under A and B, with whichever can't be paid for" {
  (line, purse, remark) = each(
    ("80 with teapot, tonight", 165, ""),  // A is $155, and B is $165.
    ("80 with teapot, tonight", 164, " You can't pay for B."),
    ("80 with teapot, tonight", 154, " You can't pay for A or B."),
    ("130 teapot lamp owl gnome tonight", 235, " You can't pay for A."),  // B leaves her the owl.
  )
  var game = Game(with_funds(sample, purse, 150))
  screen = game.respond(line)
  [.., b, money, _] = screen.lines() else panic("she counters")
  expect b.starts_with("  B:") and money == "Purse ${purse}, credit $150.{remark}"
}

test "a deal that can't be paid for is refused at no cost, even at her price or on a repeat" {
  setup = with_funds(sample, 28, 150)
  (line, appraisal) = each(
    ("accept", "  $100 for desk, carry, cash (you +$10)"),
    ("100", "  $100 for desk, carry, cash (you +$10)"),
    ("check 57 half", "  $57 for desk, carry, half (you +$57)"),
    ("29", "  $29 for desk, carry, cash (you +$81)"),
    ("151 later", "  $151 for desk, carry, later (you -$34)"),
  )
  var game = Game(setup)
  for _ in 0..3 {
    expect game.respond(line) == "{appraisal}\nYou can't pay for that. Purse $28, credit $150.\n"
    expect game.bargain == Bargain(setup)
  }
}

test "a late offer that can't be paid for is refused as that, whether or not it meets her price" {
  var game = after(Game(with_funds(Market(1), 250, 150)), to_call_back)
  before = game.bargain
  expect game.respond(each("251", "251 with mirror")).lines()[1..]
    == ["You can't pay for that. Purse $250, credit $150."]
  expect game.bargain == before
}

// --- Going back ---

test "the help lists back" {
  expect Game(sample)
    .opening()
    .contains(
      "makes one\n  back                    put earlier terms back in A, for free\n  accept,"
    )
}

test "back steps from the latest terms to the oldest, and then comes round" {
  var game = after(Game(Market(1)), to_second_counter)
  before = game.bargain
  for (line, a) in [
    ("back", "$160 for trunk + teapot + portrait, tonight, cash (you +$5)"),
    ("go back", "$80 for trunk, carry, cash (you -$3)"),
    ("back", "$125 for trunk + portrait, tonight, cash (you +$29)"),
  ] {
    expect game.respond(line) == "  A: {a}\nYou have patience for 5 more turns.\n"
    expect game.bargain == before
  }

  _ = game.respond("accept")
  expect game.bargain.ending == :struck(offer(125, [:fourth_extra, :tonight]))
}

test "there's nothing to go back to if she has only quoted the terms in A and B" {
  var game = each(Game(Market(1)), after(Game(Market(1)), ["45"]))
  before = game
  expect game.respond("back") == nothing_earlier
  expect game == before
}

test "back skips B and leaves it alone, and is a line in between" {
  var game = after(Game(Market(1)), ["back"] + to_first_counter)
  (oldest, latest) = (game.respond("back"), game.respond("back"))
  rest = "  B: $160 for trunk + teapot + portrait, tonight, cash (you +$5)\n"
    + "You have patience for 6 more turns.\n"
  expect oldest == "  A: $80 for trunk, carry, cash (you -$3)\n{rest}"
  expect latest == "  A: $136 for trunk + portrait, tonight, cash (you +$18)\n{rest}"
  for _ in 0..2 {
    expect game.respond("back") == oldest
    expect game.respond("accept").contains(loss_warning)
    expect game.respond("back") == latest
  }
}

test "earlier terms come down to what she has since asked for more, and can be had for that" {
  var game = after(Game(Market(20)), ["99 with banjo teapot"])
  expect game.respond("109").contains("B: $172 for armchair + banjo, carry, cash")
  expect game.respond("walk").contains("A: $160 for armchair + teapot + banjo, carry, cash")
  expect game.respond("back").starts_with("  A: $160 for armchair + banjo, carry, cash")
  _ = game.respond(each("accept", "160"))
  expect game.bargain.ending == :struck(offer(160, [:fourth_extra]))
}

test "check, look and accept use the A that's shown, which outlasts a question" {
  var game = after(Game(Market(1)), to_clock_counter)
  a = "  A: $125 for trunk + portrait, tonight, cash (you +$29)"
  expect game.respond("back").lines() == [a, "You have patience for 4 more turns."]
  expect game.respond("check 110") == "  $110 for trunk + portrait, tonight, cash (you +$44)\n"
  for line in ["ask about the clock", "look"] {
    expect game.respond(line).lines().last_items(2) == [a, "You have patience for 3 more turns."]
  }

  expect game.respond("accept").contains("you 3 of 7, Madame Zelenka 2 of 5")
  expect game.bargain.ending == :struck(offer(125, [:fourth_extra, :tonight]))
}

test "an offer starts from the A that's shown, and her counteroffer starts the stepping afresh" {
  var game = after(Game(Market(1)), to_clock_counter)
  var spelled_out = copy game
  _ = game.respond("back")
  expect game.respond("98") == spelled_out.respond("98 without clock")
  rest = "  B: $116 for trunk + clock + portrait, tonight, cash (you +$51)\n"
    + "You have patience for 3 more turns.\n"
  expect game.respond("back")
    == "  A: $160 for trunk + teapot + portrait, tonight, cash (you +$5)\n{rest}"
  expect game.respond("back") == "  A: $80 for trunk, carry, cash (you -$3)\n{rest}"
  expect game.respond("quit") == spelled_out.respond("quit")
}

test "an earlier B can be gone back to and accepted when the player's patience is gone" {
  var game = after(Game(Market(1)), ["45", "50"] + List.filled(5, "ask teapot"))
  shown = game.respond("back")
  expect shown.lines() == [
    "  A: $91 for trunk + portrait, carry, cash (you +$24)",
    "  B: $96 for trunk, tonight, cash (you +$20)",
    "Your patience is gone. Accept, or walk.",
  ]
  expect game.respond(each("90", "ask teapot")) == shown
  expect game.respond("accept").contains("you 0 of 7, Madame Zelenka 3 of 5")
  expect game.bargain.ending == :struck(offer(91, [:fourth_extra]))
}

test "going back changes neither the call-back nor the cards on the table" {
  var game = after(Game(Market(1)), to_second_counter + ["back", "back"])
  var plain = after(Game(Market(1)), to_second_counter)
  expect game.respond("walk") == plain.respond("walk")
  last_word = "That's her last word. Accept, or walk."
  expect game.respond("back").lines()
    == ["  A: $160 for trunk + teapot + portrait, tonight, cash (you +$5)", last_word]
  expect game.respond("back").lines() == ["  A: $80 for trunk, carry, cash (you -$3)", last_word]
  expect game.respond("walk") == plain.respond("walk")
}
