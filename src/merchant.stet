// How the merchant decides. She's given the stall, her own character and what the buyer says, and
// never the buyer's values or patience.
import ./belief { Belief }
import ./deal { Deal, Feature, Price, Terms, Values }
import ./market { Character, Patience, Stall }

// The percentage that she asks for, of what she thinks there is to be gained.
type Greed = Int where 0 <= it <= 100

const opening_greed = 100
const least_greed = 25

// How an offer strikes her. A stubborn one repeats an earlier one's terms for hardly any more.
pub table Reaction | patience_cost: Int {
  reasonable       | 1
  generous         | 1
  stubborn         | 2
  insulting        | 2
}

pub type Answer = accepts | counters(Reaction) | walks_out

// Something that she has just come to think the buyer wants, or doesn't.
pub data Hunch { feature: Feature, is_wanted: Bool }

pub type Merchant {
  pub readonly character: Character,
  pub readonly patience: Patience,
  pub readonly quote: Deal,    // Her price for the terms that the buyer last named.
  pub readonly guess: Values,  // What she takes the buyer's values to be.
  pub readonly hunch: Hunch? = none,
  stall: Stall,
  belief: Belief,
  greed: Greed = opening_greed,
  quoted: List<Deal> = [],
  heard: List<Deal> = [],
}
  claim @quoted.has(@quote)
  claim every earlier in @quoted { earlier.merchant_gain(@character.values) >= 0 }
  claim every method { @character == old @character }

pub fn Merchant.new(stall: Stall, character: Character) -> Merchant {
  claim result.character == character and result.patience == character.patience

  price = max(stall.tag(:piece), character.values.value(:piece))
  quote = Deal { terms: Terms {}, price }
  belief = Belief()
  guess = belief.guess(stall)
  Merchant { character, patience: character.patience, quote, guess, stall, belief, quoted: [quote] }
}

pub fn Merchant.is_restless(self) -> Bool { @patience <= @character.warns_at }

pub fn Merchant.answer(edit self, offer: Deal) -> Answer {
  claim if result == :accepts { offer.merchant_gain(@character.values) >= 0 }
  claim if result == :walks_out { (old self).is_restless() }

  // She never goes back on her price.
  claim if offer.terms == old @quote.terms and offer.price >= old @quote.price {
    result == :accepts
  }

  reaction = @reaction_to(offer)
  softening = @softening(offer, reaction)
  @greed = max(@greed - softening, least_greed)
  @patience = max(@patience - reaction.patience_cost, 0)
  @belief.hear_offer(@stall, @heard.last(), offer)
  @heard.push(offer)
  guess = @belief.guess(@stall)
  @hunch = largest_change(@guess, guess)
  @guess = guess

  cost = @character.values.total(offer.terms)
  profit = @profit_to_ask(offer.terms, softening)
  if offer.price >= cost + @profit_to_settle_for(profit) { return :accepts }
  if @patience == 0 { return :walks_out }
  @quote = Deal { terms: offer.terms, price: cost + profit }
  @quoted.push(@quote)
  :counters(reaction)
}

fn largest_change(before: Values, now: Values) -> Hunch? {
  feature = try Feature.all.max_by(each => (now.value(each) - before.value(each)).abs())
  change = now.value(feature) - before.value(feature)
  if change.abs() >= 6 { Hunch { feature, is_wanted: change > 0 } } else { none }
}

fn Merchant.reaction_to(self, offer: Deal) -> Reaction {
  if offer.price * 100 < @character.values.total(offer.terms) * 70 { return :insulting }
  if @heard.any(earlier => earlier.terms == offer.terms and offer.price < earlier.price + 3) {
    return :stubborn
  }

  if @concession(offer) >= 12 { :generous } else { :reasonable }
}

// How much better the offer is for her than the best one before it.
fn Merchant.concession(self, offer: Deal) -> Size {
  best = @heard.map(earlier => earlier.merchant_gain(@character.values)).max() else return 0
  max(offer.merchant_gain(@character.values) - best, 0)
}

// She answers a concession with one of her own, so creeping up by a few dollars gains little.
fn Merchant.softening(self, offer: Deal, reaction: Reaction) -> Greed {
  match reaction {
    :reasonable | :generous => 6 + min(@concession(offer), 20) / 2
    :stubborn | :insulting => 0
  }
}

// With her patience gone, she'd sooner take a thin profit than lose the sale.
fn Merchant.profit_to_settle_for(self, asked: Price) -> Price {
  if @patience == 0 { asked / 2 } else { asked * 80 / 100 }
}

// If what she has learned would put her price up, she comes down slowly from her old one instead.
fn Merchant.profit_to_ask(self, terms: Terms, softening: Greed) -> Price {
  claim if @quote.terms == terms { @character.values.total(terms) + result <= @quote.price }

  room = Feature.all.sum(feature => if terms.includes(feature) { @room(feature) } else { 0 })
  hoped = room * @greed / 100
  ceiling = @ceiling(terms) else return hoped
  min(hoped, (ceiling - @character.values.total(terms)) * (100 - softening / 2) / 100)
}

// The least that she has ever asked for these terms, or for more than these.
fn Merchant.ceiling(self, terms: Terms) -> Price? {
  claim if result is some(price) { price >= @character.values.total(terms) }
  claim if @quote.terms == terms { result is some(price) and price <= @quote.price }

  prove every earlier in @quoted {
    if earlier.terms.covers(terms) { earlier.price >= @character.values.total(terms) }
  } by {
    deal.more_is_worth_more(@character.values, earlier.terms, terms)
  }

  @quoted.filter(earlier => earlier.terms.covers(terms)).map(earlier => earlier.price).min()
}

// What she thinks there is to be gained on a feature. She always hopes for something.
fn Merchant.room(self, feature: Feature) -> deal.Dollars {
  max(@guess.value(feature) - @character.values.value(feature), @stall.tag(feature) / 6)
}
