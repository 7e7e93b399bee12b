const stakes = Stakes {
  buyer: Values { by_feature: [100, 30, 5, 0, 12, 14, 20, 4, 8] },
  merchant: Values { by_feature: [60, 2, 25, 7, 12, 3, 9, 10, 25] },
}

test "a deal's gains count its goods, its delivery and its payment" {
  terms = Terms { extras: [true, false, false, true], delivery: :tonight, payment: :half }
  expect stakes.gains(Deal { terms, price: 120 }) == Gains { buyer: 46, merchant: 27 }
  expect stakes.gains(Deal { terms: Terms {}, price: 50 }) == Gains { buyer: 50, merchant: -10 }
  expect stakes.gains(none) == Gains { buyer: 0, merchant: 0 }
}

test "one way to deliver replaces another, and dropping the other changes nothing" {
  terms = Terms {}.setting(:saturday, true).setting(:tonight, true)
  expect terms == Terms { delivery: :tonight }
  expect terms.setting(:saturday, false) == terms
  expect terms.setting(:tonight, false) == Terms {}
}

test "the price only moves money from one side to the other" (terms: Terms, a: Price, b: Price) {
  expect stakes.gains(Deal { terms, price: a }).joint()
    == stakes.gains(Deal { terms, price: b }).joint()
}
