import ./fixtures { offer, sample }
import ./market { Market }

fn after(offers: [Deal]) -> Merchant {
  var dot = Merchant(sample.stall, sample.character)
  for earlier in offers { expect dot.answer(earlier) is :counters(_) }
  dot
}

fn answer_after(offers: [Deal], last: Deal) -> Answer {
  var dot = after(offers)
  dot.answer(last)
}

test "she opens at the tag, and comes down as the buyer comes up" {
  expect after([]).quote == offer(100)
  expect after([offer(50), offer(60), offer(70)]).quote.price < after([offer(50)]).quote.price
}

test "she accepts a little less than she asks" {
  expect answer_after([offer(50)], offer(after([offer(50)]).quote.price - 5)) == :accepts
}

test "a lowball or a repeat costs double patience, and wins nothing" {
  expect answer_after([], offer(41)) == :counters(:insulting)
  expect answer_after([], offer(42)) == :counters(:reasonable)
  expect answer_after([offer(50)], offer(52)) == :counters(:stubborn)
  expect answer_after([offer(50)], offer(53)) == :counters(:reasonable)
  expect answer_after([offer(50)], offer(62)) == :counters(:generous)
  expect after([offer(41)]).patience == 4
  expect after([offer(50), offer(52)]).patience == 3
  expect after([offer(50), offer(52)]).greed == after([offer(50)]).greed
}

test "an eager buyer is noticed, and quoted more" {
  eager = after([offer(65), offer(110, [:teapot])])
  coy = after([offer(65), offer(90, [:teapot])])
  expect eager.hunch == Hunch { feature: :teapot, is_wanted: true }
  expect eager.greed == coy.greed and eager.quote.price > coy.quote.price
}

test "with her patience gone, she takes a thin profit or leaves" {
  offers = [offer(45), offer(48), offer(51), offer(54), offer(57)]
  expect after(offers).is_restless()
  expect answer_after(offers, offer(75)) == :accepts
  expect answer_after(offers, offer(60)) == :walks_out
}

test "she never takes a loss, or asks more for the same terms" (
  seed: u64,
  offers: List<(Terms, u8)>,
) {
  setup = Market(seed)
  var seller = Merchant(setup.stall, setup.character)
  var asked = Map.of_pairs([(seller.quote.terms, seller.quote.price)])
  for (terms, price) in offers {
    cost = Feature.all.filter(f => terms.includes(f)).sum(f => setup.character.values.value(f))
    match seller.answer(Deal { terms, price }) {
      :accepts => {
        expect price >= cost
        return
      }
      :walks_out => return
      :counters(_) => {
        expect seller.quote.terms == terms
        expect seller.quote.price >= cost and seller.quote.price > price
        if asked.get(terms) is some(earlier) { expect seller.quote.price <= earlier }
        asked[terms] = seller.quote.price
      }
    }
  }
}
