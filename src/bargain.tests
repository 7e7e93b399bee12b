import ./fixtures { offer, sample }

test "a bargain ends by either side's yes, or by either side's leaving" {
  var bargain = Bargain(sample)
  expect bargain.play(:offer(offer(99))) == :ended(:struck(offer(99)))

  bargain = Bargain(sample)
  expect bargain.play(:accept(offer(100))) == :ended(:struck(offer(100)))

  bargain = Bargain(sample)
  expect bargain.play(:walk) == :ended(:buyer_left)

  bargain = Bargain(sample)
  for _ in 0..2 {
    expect bargain.play(:offer(offer(1))) == :countered(:insulting)
  }

  expect bargain.play(:offer(offer(1))) == :ended(:merchant_left)
}

test "a buyer with no patience left can still accept, but can't haggle" {
  var bargain = Bargain(Market { ..sample, buyer: Buyer { ..sample.buyer, patience: 1 } })
  expect bargain.play(:offer(offer(50))) == :countered(:reasonable)
  expect bargain.play(:offer(offer(500, [:third_extra]))) == :too_late
  expect bargain.play(:offer(offer(bargain.seller.quote.price - 1))) == :too_late
  expect bargain.play(:ask(:teapot)) == :too_late
  quote = bargain.seller.quote
  expect bargain.play(:accept(quote)) == :ended(:struck(quote))
}

test "an offer of her own price is a deal on the buyer's last turn, and after it" {
  patience = each(1, 2)
  var bargain = Bargain(Market { ..sample, buyer: Buyer { ..sample.buyer, patience } })
  _ = bargain.play(:offer(offer(85, [:tonight, :later])))
  features: [Feature; 2] = each([:tonight, :later], [:saturday, :later], [:tonight, :half])
  met = offer(each(bargain.seller.quote.price, 500), features)
  before = bargain
  expect bargain.play(:offer(met)) == :ended(:struck(met))
  if patience == 1 { expect bargain == Bargain { ..before, ending: :struck(met) } }
}

fn haggled(setup: Market, prices: [deal.Price]) -> Bargain {
  var bargain = Bargain(setup)
  for price in prices { expect bargain.play(:offer(offer(price))) is :countered(_) }
  bargain
}

test "she calls a serious buyer back once, to split the difference" {
  var bargain = haggled(sample, [55, 65])
  asked = bargain.seller.quote.price
  expect bargain.play(:walk) == :called_back
  expect bargain.seller.quote == offer((65 + asked) / 2)
  expect bargain.play(:offer(offer(70))) == :too_late
  expect bargain.play(:walk) == :ended(:buyer_left)
}

test "she lets anyone else go" {
  proud = Market { ..sample, character: market.Character { ..sample.character, chases: false } }
  var bargain = each(
    haggled(sample, [65]),
    haggled(sample, [50, 59]),
    haggled(sample, [55, 65, 1]),
    haggled(proud, [55, 65]),
  )
  expect bargain.play(:walk) == :ended(:buyer_left)

  bargain = haggled(sample, [55, 65])
  expect bargain.play(:quit) == :ended(:buyer_left)
}

test "the merchant acts the same whatever the buyer's secrets are" (
  seed: u64,
  values: deal.Values,
  offers: List<(deal.Terms, u8)>,
) {
  setup = Market(seed)
  var one = Bargain(setup)
  var other = Bargain(Market { ..setup, buyer: Buyer { values, patience: 10 } })
  for (terms, price) in offers {
    if one.ending is not none or one.turns_left == 0 { return }
    expect one.play(:offer(Deal { terms, price })) == other.play(:offer(Deal { terms, price }))
    expect one.seller == other.seller
  }
}

test "she passes on what she ended up believing, deal or no deal, and what she sold" {
  var bargain = Bargain(sample)
  _ = bargain.play(:offer(offer(120, [:fourth_extra, :tonight])))
  is_struck = each(true, false)
  _ = bargain.play(if is_struck { :offer(bargain.seller.quote) } else { :quit })
  expect bargain.gossip().bought.join(" ") == if is_struck { "desk gnome" } else { "" }

  var next = Bargain(Market(1), bargain.gossip())
  expect next.seller.guess.value(:tonight) == bargain.seller.guess.value(:tonight)
  expect next.seller.quote == Bargain(Market(1)).seller.quote
  _ = next.play(:ask(:tonight))
  expect next.seller.guess.value(:tonight) > bargain.seller.guess.value(:tonight)
}
