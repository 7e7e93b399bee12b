// A market with round numbers, for tests that work a bargain out by hand.
import ./deal { Deal, Dollars, Feature, Price, Terms, Values }
import ./funds { Funds }
import ./market { Buyer, Character, Good, Market, Stall }

// The buyer loves the teapot and delivery, which cost the merchant little. She loves the owl.
pub const sample = Market {
  stall: Stall {
    merchant_name: "Dot",
    goods: [
      Good { name: "desk", title: "roll-top desk", tag: 100 },
      Good { name: "teapot", title: "chipped teapot", tag: 30 },
      Good { name: "lamp", title: "fringed lamp", tag: 30 },
      Good { name: "owl", title: "stuffed owl", tag: 40 },
      Good { name: "gnome", title: "scowling gnome", tag: 20 },
    ],
    is_quiet: true,
  },
  buyer: Buyer { values: Values { by_feature: [110, 50, 10, 35, 6, 22, 40, 4, 7] }, patience: 8 },
  character: Character {
    values: Values { by_feature: [60, 4, 18, 55, 3, 2, 4, 16, 30] },
    care: [:ordinary, :slight, :ordinary, :great, :slight, :slight, :great],
    feigned: none,
    misleading: :delivery,
    chases: true,
    patience: 6,
    warns_at: 2,
  },
}

// The same, but she pretends to love the teapot too.
pub const bluffing = Market {
  ..sample,
  character: Character { ..sample.character, feigned: :teapot },
}

pub fn with_funds(setup: Market, purse: Dollars, credit: Dollars) -> Market {
  Market { ..setup, buyer: Buyer { ..setup.buyer, funds: Funds { purse, credit } } }
}

pub fn offer(price: Price, features: [Feature] = []) -> Deal {
  var terms = Terms {}
  for feature in features { terms = terms.setting(feature, true) }
  Deal { terms, price }
}

// Spells out the order of the terms, so that it doesn't share a slip with `Terms.covers`.
pub fn gives_no_more(terms: Terms, than: Terms) -> Bool {
  [0, 1, 2, 3].all(at => than.extras[at] or not terms.extras[at])
    and (terms.delivery, than.delivery) is (:carry, _) | (:saturday, :saturday) | (_, :tonight)
    and (terms.payment, than.payment) is (:cash, _) | (:half, :half) | (_, :later)
}
