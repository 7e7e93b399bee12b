// How the merchant decides. She's given the stall, her own character and what the buyer says, and
// never the buyer's values or patience.
import ./deal { Deal, Feature, Price, Terms }
import ./market { Character, Patience, Stall }

// The percentage that she asks for, of what she thinks there is to be gained.
type Greed = Int where 0 <= it <= 100

const opening_greed = 100
const least_greed = 25
const slack = 15  // She settles for this much less greed than she asks with.

// How an offer strikes her. A stubborn one repeats an earlier one's terms for hardly any more.
pub table Reaction | patience_cost: Int {
  reasonable       | 1
  generous         | 1
  stubborn         | 2
  insulting        | 2
}

pub type Answer = accepts | counters(Reaction) | walks_out

pub type Merchant {
  pub readonly character: Character,
  pub readonly patience: Patience,
  pub readonly quote: Deal,  // Her price for the terms that the buyer last named.
  stall: Stall,
  greed: Greed = opening_greed,
  quoted: List<Deal> = [],
  heard: List<Deal> = [],
}
  claim @quote.merchant_gain(@character.values) >= 0
  claim every earlier in @quoted { earlier.merchant_gain(@character.values) >= 0 }
  claim every method { @character == old @character }

pub fn Merchant.new(stall: Stall, character: Character) -> Merchant {
  claim result.character == character and result.patience == character.patience

  price = max(stall.tag(:piece), character.values.value(:piece))
  quote = Deal { terms: Terms {}, price }
  Merchant { character, patience: character.patience, quote, stall, quoted: [quote] }
}

pub fn Merchant.is_restless(self) -> Bool { @patience <= @character.warns_at }

pub fn Merchant.answer(edit self, offer: Deal) -> Answer {
  claim if result == :accepts { offer.merchant_gain(@character.values) >= 0 }
  claim if result == :walks_out { (old self).is_restless() }

  // She never goes back on her price.
  claim if offer.terms == old @quote.terms and offer.price >= old @quote.price {
    result == :accepts
  }

  reaction = @reaction_to(offer)
  @greed = max(@greed - @softening(offer, reaction), least_greed)
  @patience = max(@patience - reaction.patience_cost, 0)
  @heard.push(offer)

  if offer.price >= @lowest_price(offer.terms) { return :accepts }
  if @patience == 0 { return :walks_out }
  @quote = Deal { terms: offer.terms, price: @price(offer.terms, @greed) }
  @quoted.push(@quote)
  :counters(reaction)
}

fn Merchant.reaction_to(self, offer: Deal) -> Reaction {
  if offer.price * 100 < @character.values.total(offer.terms) * 70 { return :insulting }
  if @heard.any(earlier => earlier.terms == offer.terms and offer.price < earlier.price + 3) {
    return :stubborn
  }

  if @concession(offer) >= 12 { :generous } else { :reasonable }
}

// How much better the offer is for her than the best one before it.
fn Merchant.concession(self, offer: Deal) -> Size {
  best = @heard.map(earlier => earlier.merchant_gain(@character.values)).max() else return 0
  max(offer.merchant_gain(@character.values) - best, 0)
}

// She answers a concession with one of her own, so creeping up by a few dollars gains little.
fn Merchant.softening(self, offer: Deal, reaction: Reaction) -> Size {
  match reaction {
    :reasonable | :generous => 6 + min(@concession(offer), 20) / 2
    :stubborn | :insulting => 0
  }
}

// With her patience gone, she'd sooner take a thin profit than lose the sale.
fn Merchant.lowest_price(self, terms: Terms) -> Price {
  @price(terms, if @patience == 0 { @greed / 2 } else { max(@greed - slack, 0) })
}

// Her own value for the terms plus a markup, but no more than she has ever asked for as much.
fn Merchant.price(self, terms: Terms, greed: Greed) -> Price {
  claim result >= @character.values.total(terms)
  claim if @quote.terms == terms { result <= @quote.price }

  markup = Feature.all.sum(feature => if terms.includes(feature) { @room(feature) } else { 0 })
  var price: Price = @character.values.total(terms) + markup * greed / 100
  if @quote.terms == terms { price = min(price, @quote.price) }
  for earlier in @quoted {
    invariant price >= @character.values.total(terms)

    proof deal.more_is_worth_more(@character.values, earlier.terms, terms)
    if earlier.terms.covers(terms) { price = min(price, earlier.price) }
  }

  price
}

// What she thinks there is to be gained on a feature. She always hopes for something.
fn Merchant.room(self, feature: Feature) -> deal.Dollars {
  tag = @stall.tag(feature)
  max(tag - @character.values.value(feature), tag / 6)
}
