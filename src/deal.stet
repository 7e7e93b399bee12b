// What can be bargained over, and what a deal is worth to each side. All money is whole dollars.

pub const max_price = 1_000_000

pub type Price = Int where 0 <= it <= max_price
pub type Dollars = Int where 0 <= it <= 1000

// The things that a side can care more or less about.
pub type Topic = piece | teapot | second_extra | third_extra | fourth_extra | delivery | payment

// The things that a deal can include. The main piece is in every deal.
pub table Feature | topic: Topic {
  piece           | :piece
  teapot          | :teapot
  second_extra    | :second_extra
  third_extra     | :third_extra
  fourth_extra    | :fourth_extra
  saturday        | :delivery
  tonight         | :delivery
  half            | :payment
  later           | :payment
}

pub const extras: [Feature; 4] = [:teapot, :second_extra, :third_extra, :fourth_extra]

// Each is in order of what it gives the buyer.
pub type Delivery = carry | saturday | tonight
pub type Payment = cash | half | later

// All of a deal but its price. The default is the main piece alone, for cash, carried home.
pub data Terms {
  extras: [Bool; 4] = [false; 4],
  delivery: Delivery = :carry,
  payment: Payment = :cash,
}

pub data Deal { terms: Terms, price: Price }

pub fn Terms.includes(self, feature: Feature) -> Bool {
  match feature {
    :piece => true
    :teapot => @extras[0]
    :second_extra => @extras[1]
    :third_extra => @extras[2]
    :fourth_extra => @extras[3]
    :saturday => @delivery == :saturday
    :tonight => @delivery == :tonight
    :half => @payment == :half
    :later => @payment == :later
  }
}

// Whether these terms give the buyer all that the others do, or more.
pub fn Terms.covers(self, other: Terms) -> Bool {
  claim result
    == (extras.all(extra => if other.includes(extra) { @includes(extra) } else { true })
      and (@delivery, other.delivery) is (:tonight, _) | (:saturday, :saturday) | (_, :carry)
      and (@payment, other.payment) is (:later, _) | (:half, :half) | (_, :cash))

  extras.all(extra => @includes(extra) or not other.includes(extra))
    and Int(@delivery) >= Int(other.delivery)
    and Int(@payment) >= Int(other.payment)
}

// Adds or drops a feature. A way to deliver or to pay replaces the one that was there.
pub fn Terms.setting(self, feature: Feature, is_wanted: Bool) -> Terms {
  claim feature == :piece or result.includes(feature) == is_wanted
  claim every other: Feature {
    if other != feature {
      result.includes(other)
        == (@includes(other) and not (is_wanted and other.topic == feature.topic))
    }
  }

  var terms = self
  if @includes(feature) == is_wanted { return terms }
  match feature {
    :piece => {}
    :teapot => terms.extras[0] = is_wanted
    :second_extra => terms.extras[1] = is_wanted
    :third_extra => terms.extras[2] = is_wanted
    :fourth_extra => terms.extras[3] = is_wanted
    :saturday => terms.delivery = if is_wanted { :saturday } else { :carry }
    :tonight => terms.delivery = if is_wanted { :tonight } else { :carry }
    :half => terms.payment = if is_wanted { :half } else { :cash }
    :later => terms.payment = if is_wanted { :later } else { :cash }
  }

  terms
}

pub fn Terms.toggling(self, feature: Feature) -> Terms { @setting(feature, not @includes(feature)) }

// One side's values: what it's worth to the buyer to get each feature, or to the merchant to keep
// it.
pub data Values { by_feature: [Dollars; 9] }

pub fn Values.value(self, feature: Feature) -> Dollars { @by_feature[Int(feature)] }

pub fn Values.total(self, terms: Terms) -> Price {
  claim result == Feature.all.filter(feature => terms.includes(feature)).sum(each => @value(each))

  // Every rule about money rests on this sum, so it's also spelled out without `includes`.
  claim result
    == @value(:piece)
      + range_list(0, 4).sum(at => if terms.extras[at] { @value(extras[at]) } else { 0 })
      + [0, @value(:saturday), @value(:tonight)][Int(terms.delivery)]
      + [0, @value(:half), @value(:later)][Int(terms.payment)]

  Feature.all.sum(feature => if terms.includes(feature) { @value(feature) } else { 0 })
}

// How much better off each side is than if it had walked away.
pub data Gains { buyer: Int, merchant: Int }

pub fn Gains.joint(self) -> Int { @buyer + @merchant }

pub fn Deal.buyer_gain(self, values: Values) -> Int { values.total(@terms) - @price }

pub fn Deal.merchant_gain(self, values: Values) -> Int { @price - values.total(@terms) }

pub data Stakes { buyer: Values, merchant: Values }

// No deal means that somebody walked away.
pub fn Stakes.gains(self, deal: Deal?) -> Gains {
  claim if deal is some(struck) {
    result.buyer + struck.price == @buyer.total(struck.terms)
      and result.merchant + @merchant.total(struck.terms) == struck.price
  } else {
    result.buyer == 0 and result.merchant == 0
  }

  struck = deal else return Gains { buyer: 0, merchant: 0 }
  Gains { buyer: struck.buyer_gain(@buyer), merchant: struck.merchant_gain(@merchant) }
}
