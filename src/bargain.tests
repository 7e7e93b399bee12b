import ./fixtures { offer, sample }
import ./market { Buyer }

test "a bargain ends by either side's yes, or by either side's leaving" {
  var bargain = Bargain(sample)
  expect bargain.play(:offer(offer(99))) == :ended(:struck(offer(99)))

  bargain = Bargain(sample)
  expect bargain.play(:accept(offer(100))) == :ended(:struck(offer(100)))

  bargain = Bargain(sample)
  expect bargain.play(:walk) == :ended(:buyer_left)

  bargain = Bargain(sample)
  for _ in 0..2 {
    expect bargain.play(:offer(offer(1))) == :countered(:insulting)
  }

  expect bargain.play(:offer(offer(1))) == :ended(:merchant_left)
}

test "a buyer with no patience left can still accept, but can't offer" {
  var bargain = Bargain(Market { ..sample, buyer: Buyer { ..sample.buyer, patience: 1 } })
  expect bargain.play(:offer(offer(50))) == :countered(:reasonable)
  expect bargain.play(:offer(offer(500))) == :no_patience
  expect bargain.play(:ask(:teapot)) == :no_patience
  quote = bargain.seller.quote
  expect bargain.play(:accept(quote)) == :ended(:struck(quote))
}

test "the merchant acts the same whatever the buyer's secrets are" (
  seed: u64,
  values: deal.Values,
  offers: List<(deal.Terms, u8)>,
) {
  setup = Market(seed)
  var one = Bargain(setup)
  var other = Bargain(Market { ..setup, buyer: Buyer { values, patience: 10 } })
  for (terms, price) in offers {
    if one.ending is not none or one.turns_left == 0 { return }
    expect one.play(:offer(Deal { terms, price })) == other.play(:offer(Deal { terms, price }))
    expect one.seller == other.seller
  }
}
