// What the buyer has to pay with during a day. Neither the purse nor the credit makes up for the
// other.
import ./deal { Deal, Dollars, Price, Terms, max_price }

pub data Funds { purse: Dollars, credit: Dollars }

// What a deal takes from the purse, and what it takes from the credit.
pub data Bill { paid: Price, owed: Price }

// No deal means that somebody walked away.
pub fn bill(deal: Deal?) -> Bill {
  claim result.paid + result.owed == (deal?.price else 0)
  claim if deal?.terms.payment == :cash { result.owed == 0 }
  claim if deal?.terms.payment == :later { result.paid == 0 }
  claim if deal?.terms.payment == :half { result.owed <= result.paid <= result.owed + 1 }

  struck = deal else return Bill { paid: 0, owed: 0 }
  owed = match struck.terms.payment {
    :cash => 0
    :half => struck.price / 2
    :later => struck.price
  }

  Bill { paid: struck.price - owed, owed }
}

// Outside a day there are no funds to keep to, and any price can be paid.
pub fn can_pay(funds: Funds?, deal: Deal) -> Bool {
  limit = funds else return true
  due = bill(deal)
  due.paid <= limit.purse and due.owed <= limit.credit
}

pub fn most_payable(funds: Funds?, terms: Terms) -> Price {
  claim every price: Price { can_pay(funds, Deal { terms, price }) == (price <= result) }

  limit = funds else return max_price
  match terms.payment {
    :cash => limit.purse
    :half => min(2 * limit.purse, 2 * limit.credit + 1)
    :later => limit.credit
  }
}

pub fn Funds.after(self, deal: Deal?) -> Funds {
  proved require if deal is some(struck) { can_pay(self, struck) }
  claim never panics  // So neither goes below $0.

  due = bill(deal)
  Funds { purse: @purse - due.paid, credit: @credit - due.owed }
}
