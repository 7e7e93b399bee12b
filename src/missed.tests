import ./deal { Gains, Values }

// The teapot adds $28 between them, Saturday $11 and tonight $10. The rest add nothing.
const stakes = Stakes {
  buyer: Values { by_feature: [100, 30, 5, 0, 12, 14, 20, 4, 8] },
  merchant: Values { by_feature: [60, 2, 45, 37, 52, 3, 10, 40, 55] },
}

const with_teapot = Terms {}.setting(:teapot, true)
const ideal = with_teapot.setting(:saturday, true)

test "the best deal comes first, then the nearest, and each shares what it adds" {
  expect worth_showing(stakes, Deal { terms: Terms {}, price: 80 }, Terms {}) == [
    Deal { terms: ideal, price: 104 },
    Deal { terms: with_teapot, price: 96 },
    Deal { terms: Terms { delivery: :saturday }, price: 88 },
  ]
}

test "nothing is missed on the best terms, whatever was paid" (price: Price) {
  expect worth_showing(stakes, Deal { terms: ideal, price }, ideal).is_empty()
}

test "after a walkout, the best deal splits all that there was to gain" {
  expect stakes.gains(worth_showing(stakes, none, Terms {})[0]) == Gains { buyer: 40, merchant: 39 }
}

test "a deal that's only as good isn't missed" {
  agreed = Stakes { buyer: stakes.buyer, merchant: stakes.buyer }
  expect worth_showing(agreed, none, Terms {}).is_empty()
}

test "a missed deal has a price that could have been offered" {
  shown = worth_showing(stakes, Deal { terms: Terms {}, price: max_price }, Terms {})
  expect shown.is_empty()
}

test "a missed deal costs no more than could have been paid, and counts while she loses nothing" {
  (purse, price) = each((97, some(96)), (95, some(95)), (82, some(82)), (81, none))
  outcome = Deal { terms: Terms {}, price: 80 }
  expect better_deal(stakes, outcome, Funds { purse, credit: 150 }, with_teapot)?.price == price
}

test "credit can reach a deal that the purse can't" {
  expect worth_showing(stakes, none, Terms {}, Funds { purse: 59, credit: 0 }).is_empty()
  expect worth_showing(stakes, none, Terms {}, Funds { purse: 50, credit: 50 })
    == [Deal { terms: Terms { payment: :half }, price: 100 }]
}
