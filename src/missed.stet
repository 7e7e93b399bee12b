// Finds the bargains that would have left both sides at least as well off, and one of them better.
import ./deal { Deal, Delivery, Feature, Payment, Price, Stakes, Terms, max_price }
import ./funds { Funds, can_pay, most_payable }

const terms_count = 16 * 3 * 3

// The spec's rule. An outcome of none is a walkout.
pub spec fn is_better(stakes: Stakes, other: Deal, outcome: Deal?) -> Bool {
  was = stakes.gains(outcome)
  now = stakes.gains(other)
  now.buyer >= was.buyer
    and now.merchant >= was.merchant
    and (now.buyer > was.buyer or now.merchant > was.merchant)
}

// Returns the best deal that was missed, and then up to two others that are closest to `near`.
pub fn worth_showing(
  stakes: Stakes,
  outcome: Deal?,
  near: Terms,
  funds: Funds? = none,
) -> List<Deal> {
  claim every shown in result { is_better(stakes, shown, outcome) and can_pay(funds, shown) }
  claim every other: Deal {
    if is_better(stakes, other, outcome) and can_pay(funds, other) {
      result.size > 0 and stakes.gains(result[0]).joint() >= stakes.gains(other).joint()
    }
  }

  better = better_deals(stakes, outcome, funds)
  best = better.max_by(each => stakes.gains(each).joint()) else return []
  var others = better.filter(each => each != best)
  others.sort_by(each => (differences(each.terms, near), -stakes.gains(each).joint()))
  others.truncate(2)
  var shown: List<Deal> = [best]
  shown.append(others)
  shown
}

// Returns one deal for each set of terms on which the outcome could be bettered.
fn better_deals(stakes: Stakes, outcome: Deal?, funds: Funds?) -> List<Deal> {
  claim every found in result { is_better(stakes, found, outcome) and can_pay(funds, found) }
  claim every other: Deal {
    if is_better(stakes, other, outcome) and can_pay(funds, other) {
      any found in result { found.terms == other.terms }
    }
  }

  all_terms().filter_map(terms => better_deal(stakes, outcome, funds, terms))
}

// Prices the terms so that the two sides share what they add, with an odd dollar to the buyer. If
// the buyer couldn't have paid that, the price is the most that they could.
fn better_deal(stakes: Stakes, outcome: Deal?, funds: Funds?, terms: Terms) -> Deal? {
  claim if result is some(found) { found.terms == terms and is_better(stakes, found, outcome) }
  claim if result is some(found) { can_pay(funds, found) }
  claim every price: Price {
    if is_better(stakes, Deal { terms, price }, outcome) and can_pay(funds, Deal { terms, price }) {
      result is not none
    }
  }

  was = stakes.gains(outcome)
  least = stakes.merchant.total(terms) + was.merchant
  most = stakes.buyer.total(terms) - was.buyer
  if most <= least or most < 0 or least > max_price { return none }
  shared = (max(least, 0) + min(most, max_price)) / 2
  price = min(shared, most_payable(funds, terms))
  if price < least { none } else { Deal { terms, price } }
}

fn differences(a: Terms, b: Terms) -> Int {
  deal.extras.count(extra => a.includes(extra) != b.includes(extra))
    + [a.delivery != b.delivery, a.payment != b.payment].count(differs => differs)
}

fn all_terms() -> List<Terms> {
  claim every terms: Terms { result.has(terms) } by { numbering_is_complete(terms) }

  List.filled_by(terms_count, number => numbered_terms(number))
}

fn numbered_terms(number: Int) -> Terms {
  require 0 <= number < terms_count

  Terms {
    extras: [number % 2 == 1, number / 2 % 2 == 1, number / 4 % 2 == 1, number / 8 % 2 == 1],
    delivery: Delivery.all[number / 16 % 3],
    payment: Payment.all[number / 48],
  }
}

spec fn number_of(terms: Terms) -> Int {
  bit(terms.extras[0])
    + 2 * bit(terms.extras[1])
    + 4 * bit(terms.extras[2])
    + 8 * bit(terms.extras[3])
    + 16 * Int(terms.delivery)
    + 48 * Int(terms.payment)
}

spec fn bit(is_set: Bool) -> Int {
  if is_set { 1 } else { 0 }
}

proof fn numbering_is_complete(terms: Terms) {
  claim 0 <= number_of(terms) < terms_count and numbered_terms(number_of(terms)) == terms
}
