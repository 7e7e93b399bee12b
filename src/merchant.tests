import ./fixtures { bluffing, gives_no_more, offer, sample }
import ./market { Market }

fn after(offers: [Deal], setup: Market = sample) -> Merchant {
  var dot = Merchant(setup.stall, setup.character)
  for earlier in offers { expect dot.answer(earlier) is :counters(_) }
  dot
}

fn answer_after(offers: [Deal], last: Deal) -> Answer {
  var dot = after(offers)
  dot.answer(last)
}

test "she opens at the tag, and comes down as the buyer comes up" {
  expect after([]).quote == offer(100)
  expect after([offer(50), offer(60), offer(70)]).quote.price < after([offer(50)]).quote.price
}

test "she accepts a little less than she asks" {
  expect answer_after([offer(50)], offer(after([offer(50)]).quote.price - 5)) == :accepts
}

test "a lowball or a repeat costs double patience, and wins nothing" {
  expect answer_after([], offer(49)) == :counters(:insulting)
  expect answer_after([], offer(50)) == :counters(:reasonable)
  expect answer_after([], offer(80, [:third_extra])) == :counters(:insulting)  // It costs her $115.
  expect answer_after([], offer(81, [:third_extra])) == :counters(:reasonable)
  expect answer_after([offer(50)], offer(53)) == :counters(:stubborn)
  expect answer_after([offer(50)], offer(56)) == :counters(:reasonable)
  expect answer_after([offer(50)], offer(62)) == :counters(:generous)
  expect after([offer(41)]).patience == 4
  expect after([offer(50), offer(52)]).patience == 3
  expect after([offer(50), offer(52)]).greed == after([offer(50)]).greed
}

test "an insult hardens her, and tells her nothing" {
  expect after([offer(10)]).greed > after([]).greed
  expect after([offer(10)]).guess == after([]).guess
}

test "an insult isn't an earlier offer that a later one can repeat" {
  expect answer_after([offer(49)], offer(50)) == :counters(:reasonable)
}

test "an eager buyer is noticed, and quoted more" {
  eager = after([offer(65), offer(105, [:tonight])])
  coy = after([offer(65), offer(89, [:tonight])])
  expect eager.hunch == Hunch { feature: :tonight, is_wanted: true }
  expect eager.greed == coy.greed and eager.quote.price > coy.quote.price
}

test "she suggests adding what costs her little, and dropping what costs her much" {
  expect after([offer(60)]).suggestion?.deal.terms == offer(0, [:teapot]).terms
  everything = offer(130, [:teapot, :second_extra, :third_extra, :fourth_extra, :tonight])
  expect after([everything]).suggestion?.deal.terms == everything.terms.setting(:third_extra, false)
}

test "a suggestion that was passed over isn't made again, but its price still stands" {
  first = after([offer(60)]).suggestion else panic("she has a teapot to sell")
  expect after([offer(60), offer(65)]).suggestion?.change != first.change
  expect answer_after([offer(60), offer(65)], first.deal) == :accepts
}

test "a bluff raises her price, but can be called" {
  honest = after([offer(70, [:teapot])]).quote
  var bluffer = after([offer(70, [:teapot])], bluffing)
  expect bluffer.quote.price >= honest.price + 10

  bluffer = after([], bluffing)
  expect bluffer.answer(offer(135, [:teapot])) == answer_after([], offer(135, [:teapot]))
  bluffer = after([offer(70, [:teapot])], bluffing)
  expect bluffer.answer(honest) == :accepts
}

test "a bluff doesn't raise what she'll take later on" {
  setup = Market(12)
  junk = setup.character.feigned else panic("she feigns love for the typewriter")
  var seller = after([offer(88, [junk])], each(setup, without_bluff(setup)))
  expect seller.answer(offer(140, [junk])) == :accepts
}

fn without_bluff(setup: Market) -> Market {
  Market { ..setup, character: Character { ..setup.character, feigned: none } }
}

fn Merchant.would_answer(take self, said: Deal) -> Answer { @answer(said) }

test "she takes the same offers for her junk as she would without the bluff" {
  setup = Market(u64(each(0..20)))
  junk = setup.character.feigned else return
  var bluffer = after([], setup), honest = after([], without_bluff(setup))
  for percent in [55, 68] {
    low = offer((setup.stall.tag(:piece) + setup.stall.tag(junk)) * percent / 100, [junk])
    answer = honest.answer(low)
    expect bluffer.answer(low) == answer
    if answer is not :counters(_) { return }

    for quote in [honest.quote, honest.suggestion?.deal else honest.quote] {
      for discount in 0..25 {
        said = Deal { ..quote, price: quote.price - discount }

        // A higher quote is a wider gap to close, so only the bluffer may find an offer stubborn.
        if bluffer.reaction_to(said) != honest.reaction_to(said) { continue }
        expect bluffer.would_answer(said) == honest.would_answer(said)
      }
    }
  }
}

test "she holds her junk back until she's restless, and then throws it in" {
  offers = [offer(50), offer(56), offer(60), offer(64)]
  for count in 1..4 {
    expect after(offers[..count], bluffing).suggestion?.change != :teapot
  }

  bluffer = after(offers, bluffing)
  expect bluffer.suggestion?.deal == offer(bluffer.quote.price, [:teapot])
}

test "with her patience gone, she takes a thin profit or leaves" {
  offers = [offer(50), offer(56), offer(60), offer(64), offer(67)]
  expect after(offers).is_restless()
  expect answer_after(offers, offer(75)) == :accepts
  expect answer_after(offers, offer(68)) == :walks_out
}

test "she never takes a loss, or asks more for the same terms" (
  seed: u64,
  offers: List<(Terms, u8)>,
) {
  setup = Market(seed)
  var seller = Merchant(setup.stall, setup.character)
  var asked = Map.of_pairs([(seller.quote.terms, seller.quote.price)])
  for (terms, price) in offers {
    cost = Feature.all.filter(f => terms.includes(f)).sum(f => setup.character.values.value(f))
    match seller.answer(Deal { terms, price }) {
      :accepts => {
        expect price >= cost
        return
      }
      :walks_out => return
      :counters(_) => {
        expect seller.quote.terms == terms
        expect seller.quote.price >= cost and seller.quote.price > price
        if asked.get(terms) is some(earlier) { expect seller.quote.price <= earlier }
        asked[terms] = seller.quote.price
      }
    }
  }
}

// The buyer names the same goods each time, so that the terms differ only in delivery and payment.
test "she never asks more for slower delivery or sooner payment" (
  seed: u64,
  extras: [Bool; 4],
  offers: List<(deal.Delivery, deal.Payment, u8)>,
) {
  setup = Market(seed)
  var seller = Merchant(setup.stall, setup.character), asked: List<Deal> = [seller.quote]
  for (delivery, payment, price) in offers {
    terms = Terms { extras, delivery, payment }
    if seller.answer(Deal { terms, price }) is not :counters(_) { return }
    for quote in [some(seller.quote), seller.suggestion?.deal].filter_map(each => each) {
      for earlier in asked {
        if gives_no_more(quote.terms, earlier.terms) { expect quote.price <= earlier.price }
      }

      asked.push(quote)
    }
  }
}
