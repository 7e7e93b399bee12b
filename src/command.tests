import ./fixtures { offer, sample }
import ./market { Market }

const quote = offer(150, [:second_extra, :third_extra, :saturday, :half])

fn typed(line: Str) -> Command { parse(line, sample.stall, quote) }

fn offers(price: Price, features: [Feature]) -> Command { :play(:offer(offer(price, features))) }

test "an offer changes only what it names" {
  expect typed(each("90", "offer $90", " OFFER 90! ")) == :play(:offer(Deal { ..quote, price: 90 }))
  expect typed("Throw in the teapot!")
    == offers(150, [:teapot, :second_extra, :third_extra, :saturday, :half])
  expect typed("80 -lamp teapot carry, cash") == offers(80, [:teapot, :third_extra])
  expect typed("80 -owl +gnome -lamp tonight later")
    == offers(80, [:fourth_extra, :tonight, :later])
}

test "\"without\" covers the goods after it, and delivery only if that comes first" {
  expect typed("without the lamp and owl, deliver tonight") == offers(150, [:tonight, :half])
  expect typed("150 no saturday") == offers(150, [:second_extra, :third_extra, :half])
  expect typed("drop the lamp and owl and throw in the teapot")
    == offers(150, [:teapot, :saturday, :half])
}

test "a price can follow an opening \"no\", and ends a \"without\"" {
  expect typed("no, 80 and the lamp") == typed("80")
  expect typed(each("no, 80 tonight", "no, no, 80 tonight", "no - offer 80 tonight"))
    == typed("80 tonight")
  expect typed(
    each("no 80 tonight", "no pay 80 tonight", "no no, 80", "offer no, 80")
  ) fails :stray_no
  expect typed("without the lamp, 80 and the teapot") == typed("80 -lamp +teapot")
}

test "a \"no\" only drops the very next word" {
  expect typed(each("no, the lamp for 80", "no! lamp 80", "no - saturday for 80")) == typed("80")
  expect typed(
    each("no the lamp for 80", "80 no +lamp", "no -lamp 80", "no the cash 80", "no")
  ) fails :stray_no
  expect typed("80 - lamp") fails :unclear(:second_extra)
  expect typed(each("no, accept", "no deal", "no, deal")) fails :unknown_word(_)
}

test "a word that adds or drops needs its thing, with only a few small words between" {
  expect typed(each("80 with no lamp", "80 minus the lamp", "80 with -lamp")) == typed("80 -lamp")
  expect typed(each("80 + a teapot", "80 throw in a teapot", "80 add +teapot"))
    == typed("80 teapot")
  expect typed("80 with cash") == typed("80 cash")
  expect typed(
    each(
      "80 with",
      "80 with a",
      "80 with, teapot",
      "80 plus please teapot",
      "throw it in",
      "80 drop it tonight",
    )
  ) fails :nothing_named
}

test "a list of things to drop ends at something that's asked for" {
  expect typed("80 without the lamp, tonight and the owl") == typed("80 -lamp +tonight")
  expect typed("80 without the lamp, carry, owl") == typed("80 -lamp -saturday")
  expect typed("80, drop the lamp for the teapot") == typed("80 -lamp +teapot")
  expect typed("80 without saturday, pay later") == typed("80 -saturday +later")
}

test "delivery or payment is queried where it might be part of such a list" {
  expect typed(each("80 without saturday and half", "80 drop the owl and half")) fails :unclear(
    :half
  )
  expect typed("80 without saturday and without half") == typed("80 carry cash")
}

test "\"deliver\" needs a time, which \"pay\" can't have" {
  expect typed(each("80 deliver the lamp tonight, pay later", "pay 80 later, deliver +tonight"))
    == typed("80 tonight later")
  expect typed(each("pay 80, no saturday", "pay 80 and carry it")) == typed("80 carry")
  expect typed(
    each(
      "80 tonight, deliver it",
      "80 deliver no saturday",
      "80 deliver cash tonight",
      "deliver it",
    )
  ) fails :needs_time
  expect typed(
    each("no - pay 80 tonight", "80 deliver, pay tonight", "80 pay later +saturday")
  ) fails :time_after_pay
}

test "the other commands" {
  expect typed(each("accept", "accept A", "Deal!")) == :play(:accept(quote))
  expect typed(each("walk", "walk away")) == :play(:walk)
  expect typed(each("", "look")) == :look
  expect typed(each("back", "go back", "Go back!")) == :back
  expect typed(each("go", "back 2", "80 back")) fails :unknown_word(_)
  expect typed(each("ask owl", "ask about the owl?")) == :play(:ask(:third_extra))
  expect typed("ask about delivery") == :play(:ask(:tonight))
  expect typed("ask payment") == :play(:ask(:later))
  expect typed(each("ask", "ask owl lamp")) fails :no_subject
  expect typed("quit") == :play(:quit)
  expect typed("check 90") == :check(Deal { ..quote, price: 90 })
}

test "\"b\" starts from her suggestion, if she has made one" {
  other = offer(120, [:teapot])
  expect parse("accept b", sample.stall, quote, other) == :play(:accept(other))
  expect parse("B 100 tonight", sample.stall, quote, other) == offers(100, [:teapot, :tonight])
  expect parse("accept", sample.stall, quote, other) == :play(:accept(quote))
  expect typed(each("accept b", "b 100")) fails :no_suggestion
}

test "a line that might mean something else is refused" {
  expect typed(each("80.50", "$", "8o", "1000001", "99999999999999999999999")) fails :bad_price
  expect typed(each("80 90", "1,000")) fails :two_prices
  expect typed(each("offer", "no!", "-", "check")) fails :needs_price
  expect typed(each("without the lamp", "throw in the lamp", "carry", "cash")) fails :needs_price
  expect typed("80 without the desk") fails :needs_piece
  expect typed(each("-5", "+5", "accept 80", "80 teapott", "no cash", "é")) fails :unknown_word(_)
  expect typed("1000000") == :play(:offer(Deal { ..quote, price: 1_000_000 }))
}

test "every good can be named" (seed: u64) {
  stall = Market(seed).stall
  for extra in deal.extras {
    expect parse("5 {stall.name(extra)}", stall, offer(9)) == offers(5, [extra])
  }
}

test "no line causes a panic" (line: Text) {
  _ = typed(line) catch _ {}
}
