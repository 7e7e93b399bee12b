// How the merchant decides. She's given the stall, her own character, the gossip and what the buyer
// says, and never the buyer's values, patience or funds.
import ./belief { Belief }
import ./deal { Deal, Feature, Price, Terms, Topic, Values }
import ./market { Care, Character, Costs, Patience, Stall }

// The percentage that she asks for, of what she thinks there is to be gained. Insults can push it
// past 100.
type Greed = Int where 0 <= it <= most_greed

const opening_greed = 100
const least_greed = 25
const most_greed = 130
const greed_per_insult = 15

// A polite offer lowers her greed by this much, and by one more for each dollar that it concedes.
const base_softening = 3
const most_extra_softening = 20

const insulting_percent = 70    // An offer under this much of her own value is an insult.
const generous_concession = 12  // One that concedes this many dollars is generous.

// Repeating terms is stubborn unless the price goes up by this many dollars, and fast enough to
// reach hers in this many offers.
const least_step = 3
const most_steps_to_close = 8

// How much she'll take of the profit that she would ask, as a rule and when her patience runs out.
const settling_percent = 80
const last_chance_percent = 50

// However little she thinks the buyer wants a thing, she hopes to make this much of its tag.
const least_room_percent = 25

// She suggests a change that adds this many dollars or more, and at a greed of 100 she asks for
// this much of what it adds.
const least_benefit = 4
const benefit_share_percent = 50

// She remarks on a guess that has moved by this many dollars.
const least_hunch = 6

// How an offer strikes her. A stubborn one repeats an earlier one's terms for hardly any more.
pub table Reaction | patience_cost: Int {
  reasonable       | 1
  generous         | 1
  stubborn         | 2
  insulting        | 2
}

pub type Answer = accepts | counters(Reaction) | walks_out

// Something that she has just come to think the buyer wants, or doesn't.
pub data Hunch { feature: Feature, is_wanted: Bool }

// Her quote with one feature added or dropped, in a way that she thinks suits them both.
pub data Suggestion { change: Feature, deal: Deal }

pub type Merchant {
  pub readonly character: Character,
  pub readonly patience: Patience,
  pub readonly quote: Deal,  // Her price for the terms that the buyer last named.
  pub readonly suggestion: Suggestion? = none,
  pub readonly guess: Values,  // What she takes the buyer's values to be.
  pub readonly hunch: Hunch? = none,
  stall: Stall,
  belief: Belief,
  greed: Greed = opening_greed,
  quoted: List<Deal> = [],
  unbluffed: List<Deal> = [],  // What she'd have quoted each time, but for her bluff.
  heard: List<Deal> = [],
  suggested: List<Topic> = [],
  pub readonly may_chase: Bool = true,
}
  claim @quoted.has(@quote)
  claim if @suggestion is some(other) { @quoted.has(other.deal) }
  claim every earlier in @quoted { earlier.merchant_gain(@character.values) >= 0 }
  claim every honest in @unbluffed { honest.merchant_gain(@character.values) >= 0 }
  claim every method { @character == old @character }
  claim every method { old @may_chase or not @may_chase }
  claim every method {
    every topic in old @suggested { @suggested.has(topic) }
  }

  // She forgets no price, and never asks more than she once did for the same terms or for less.
  claim every method {
    every earlier in old @quoted { @quoted.has(earlier) }
  }

  claim every earlier in @quoted { keeps_to(@quote, earlier) }
  claim if @suggestion is some(other) {
    every earlier in @quoted { keeps_to(other.deal, earlier) }
  }

spec fn keeps_to(asked: Deal, earlier: Deal) -> Bool {
  if earlier.terms.covers(asked.terms) { asked.price <= earlier.price }
}

pub spec fn meets(offer: Deal, quote: Deal) -> Bool {
  quote.terms.covers(offer.terms) and offer.price >= quote.price
}

pub fn Merchant.new(
  stall: Stall,
  character: Character,
  take belief: Belief = Belief(),
) -> Merchant {
  claim result.character == character and result.patience == character.patience

  price = max(stall.tag(:piece), character.values.value(:piece))
  quote = Deal { terms: Terms {}, price }
  guess = belief.guess(stall)
  Merchant { character, patience: character.patience, quote, guess, stall, belief, quoted: [quote] }
}

pub fn Merchant.is_restless(self) -> Bool { @patience <= @character.warns_at }

pub fn Merchant.has_quoted(self, quote: Deal) -> Bool { @quoted.has(quote) }

pub fn Merchant.is_bound_to(self, offer: Deal) -> Bool {
  claim result == any quote in @quoted { meets(offer, quote) }
  claim if result { offer.merchant_gain(@character.values) >= 0 }

  @least_quoted(offer.terms) is some(least) and offer.price >= least
}

// She has quoted these terms, and this is the least that she has asked for them or for more.
pub spec fn Merchant.is_asking(self, asked: Deal) -> Bool {
  (any quote in @quoted { quote.terms == asked.terms })
    and (any quote in @quoted { meets(asked, quote) })
    and (every quote in @quoted { keeps_to(asked, quote) })
}

// Her price for the terms that she quoted before these, or for the latest if these are the oldest.
// It's what an offer could hold her to, so it has come down if she has since asked less for more.
pub fn Merchant.quote_before(self, shown: Terms) -> Deal? {
  claim if result is some(earlier) {
    @is_asking(earlier) and earlier.terms != shown and earlier.terms != @suggestion?.deal.terms
  } else {
    every quote in @quoted {
      quote.terms == shown or quote.terms == @suggestion?.deal.terms
    }
  }

  round = @terms_to_go_back_to()
  at = round.find(shown) else panic("A has terms that she quoted, and not B's")
  terms = round[(at + 1) % round.size]
  if terms == shown { return none }
  Deal { terms, price: @least_quoted(terms) else panic("she has quoted them") }
}

// All that she has quoted apart from B's, each once, with the most recently quoted first.
fn Merchant.terms_to_go_back_to(self) -> List<Terms> {
  claim every quote in @quoted {
    result.has(quote.terms) or quote.terms == @suggestion?.deal.terms
  }

  claim every terms in result {
    terms != @suggestion?.deal.terms and any quote in @quoted { quote.terms == terms }
  }

  claim every at, terms in result { not result[..at].has(terms) }

  var round = List<Terms>()
  for _, earlier in reverse @quoted {
    if earlier.terms != @suggestion?.deal.terms { round.push_unique(earlier.terms) }
  }

  round
}

pub fn Merchant.answer(edit self, offer: Deal) -> Answer {
  claim if result == :accepts { offer.merchant_gain(@character.values) >= 0 }
  claim if result == :walks_out { (old self).is_restless() }

  // She never goes back on a price.
  claim every earlier in old @quoted {
    if meets(offer, earlier) { result == :accepts }
  }

  // She makes one suggestion at most about each topic.
  claim if result is :counters(_) and @suggestion is some(other) {
    not (old @suggested).has(other.change.topic) and @suggested.has(other.change.topic)
  }

  // An insult teaches her nothing, and rules out being called back.
  claim if result == :counters(:insulting) { identical(@belief, old @belief) and not @may_chase }

  reaction = @reaction_to(offer)
  softening = @softening(offer, reaction)
  @change_mood(reaction, softening)
  @learn_from(offer, reaction)

  // A bluff raises what she asks but not what she'll take, so it can be called.
  honest_profit = @profit_to_ask(offer.terms, softening, is_bluffing: false)
  least_profit = @profit_to_settle_for(honest_profit, reaction)
  if offer.merchant_gain(@character.values) >= least_profit { return :accepts }
  if @patience == 0 { return :walks_out }

  @counter(offer.terms, softening, honest_profit)
  :counters(reaction)
}

fn Merchant.change_mood(edit self, reaction: Reaction, softening: Greed) {
  @patience = max(@patience - reaction.patience_cost, 0)
  @greed = max(@greed - softening, least_greed)
  if reaction == :insulting {
    @greed = min(@greed + greed_per_insult, most_greed)
    @may_chase = false
  }
}

// She doesn't believe an insult, so it neither misleads her nor sets up an easy concession.
fn Merchant.learn_from(edit self, offer: Deal, reaction: Reaction) {
  if reaction != :insulting {
    @belief.hear_offer(@stall, @heard.last(), offer)
    @heard.push(offer)
  }

  @reconsider()
}

// Quotes her price for these terms, and perhaps suggests others.
fn Merchant.counter(edit self, terms: Terms, softening: Greed, honest_profit: Price) {
  claim if @suggestion is some(other) {
    not (old @suggested).has(other.change.topic) and @suggested.has(other.change.topic)
  }

  cost = @character.values.total(terms)
  profit = @profit_to_ask(terms, softening, is_bluffing: true)
  @quote = Deal { terms, price: cost + profit }
  @quoted.push(@quote)
  @unbluffed.push(Deal { terms, price: cost + honest_profit })
  @suggestion = none
  @suggest(markup: profit - honest_profit)
}

// Returns true if she calls a departing buyer back, to split the difference. She does that at most
// once, and only for a buyer who has haggled politely, and whose last offer covered her costs.
pub fn Merchant.chase(edit self) -> Bool {
  claim if result { old @may_chase and not @may_chase }

  if not @character.chases or not @may_chase { return false }
  [.., _, last] = @heard else return false
  if last.price < @character.values.total(@quote.terms) { return false }

  @quote = @capped(@quote.terms, (last.price + @quote.price) / 2)
  @quoted.push(@quote)
  @may_chase = false

  // Her suggestion stands, unless the new quote gives as much for no more.
  if @suggestion?.deal is some(other)
      and @quote.terms.covers(other.terms)
      and @quote.price <= other.price {
    @suggestion = none
  }

  true
}

// A question doesn't try her patience, but it does tell her something.
pub fn Merchant.hear_question(edit self, feature: Feature) {
  @belief.hear_question(@stall, feature)
  @reconsider()
}

// What she tells the next merchant, once the bargain has ended in this deal or in none.
pub fn Merchant.gossip(self, struck: Deal?) -> Belief {
  sold = struck else return @belief.passed_on([])
  @belief.passed_on(@stall.goods_in(sold.terms))
}

fn Merchant.reconsider(edit self) {
  guess = @belief.guess(@stall)
  @hunch = largest_change(@guess, guess)
  @guess = guess
}

// `markup` is what her bluff has added to her quote.
fn Merchant.suggest(edit self, markup: Int) {
  (change, profit) = @sacrifice() else @improvement() else return
  terms = @quote.terms.toggling(change)
  cost = @character.values.total(terms)
  hoped = cost + profit
  other = @capped(terms, hoped)

  // A suggestion that gives more doesn't undercut the quote beside it.
  prove if terms.covers(@quote.terms) { hoped >= @quote.price } by {
    more_costs_no_less(@character.values, terms, @quote.terms)
  }

  prove keeps_to(@quote, other)

  @quoted.push(other)
  @unbluffed.push(Deal { terms, price: max(hoped - markup, cost) })
  @suggested.push(change.topic)
  @suggestion = Suggestion { change, deal: other }
}

proof fn more_costs_no_less(costs: Costs, more: Terms, less: Terms) {
  require more.covers(less)
  claim costs.total(more) >= costs.total(less)
}

// She raises each topic only once, so that she doesn't nag.
fn Merchant.may_suggest(self, feature: Feature) -> Bool {
  feature != :piece and not @suggested.has(feature.topic)
}

// The point of a bluff: once she's restless, she throws in her "treasure" at the same price, as if
// that were a great concession. Returns the junk, and the profit that she'd be left with.
fn Merchant.sacrifice(self) -> (Feature, Size)? {
  junk = try @character.feigned
  if not @is_restless() or not @may_suggest(junk) or @quote.terms.includes(junk) { return none }
  profit = @quote.price - @character.values.total(@quote.terms.toggling(junk))
  (junk, try Size.of(profit))
}

// Returns the change that would do most good, and her profit with a share of that good added.
fn Merchant.improvement(self) -> (Feature, Size)? {
  fresh = Feature.all.filter(feature => @may_suggest(feature) and @character.feigned != feature)
  change = try fresh.max_by(feature => @benefit_of_changing(feature))
  benefit = @benefit_of_changing(change)
  if benefit < least_benefit { return none }
  share = benefit * @greed * benefit_share_percent / (100 * 100)
  (change, @quote.merchant_gain(@character.values) + share)
}

// What she thinks it would add to the two sides' gains together.
fn Merchant.benefit_of_changing(self, feature: Feature) -> Int {
  stakes = deal.Stakes { buyer: @guess, merchant: @character.values }
  changed = Deal { ..@quote, terms: @quote.terms.toggling(feature) }
  stakes.gains(changed).joint() - stakes.gains(@quote).joint()
}

fn largest_change(before: Values, now: Values) -> Hunch? {
  feature = try Feature.all.max_by(each => (now.value(each) - before.value(each)).abs())
  change = now.value(feature) - before.value(feature)
  if change.abs() >= least_hunch { Hunch { feature, is_wanted: change > 0 } } else { none }
}

fn Merchant.reaction_to(self, offer: Deal) -> Reaction {
  if @is_insulting(offer) { return :insulting }
  if @heard.any(earlier => @is_creeping(earlier, offer)) { return :stubborn }

  if @concession(offer) >= generous_concession { :generous } else { :reasonable }
}

fn Merchant.is_insulting(self, offer: Deal) -> Bool {
  cost = @character.values.total(offer.terms)
  @stall.is_under_half_tags(offer) or offer.price * 100 < cost * insulting_percent
}

// On the terms that she has quoted, she expects the buyer to close part of the gap.
fn Merchant.is_creeping(self, earlier: Deal, offer: Deal) -> Bool {
  gap = if offer.terms == @quote.terms { @quote.price - earlier.price } else { 0 }
  step = max(gap / most_steps_to_close, least_step)
  earlier.terms == offer.terms and offer.price < earlier.price + step
}

// How much better the offer is for her than the best one before it.
fn Merchant.concession(self, offer: Deal) -> Size {
  best = @heard.map(earlier => earlier.merchant_gain(@character.values)).max() else return 0
  max(offer.merchant_gain(@character.values) - best, 0)
}

// She answers a concession with one of her own, so creeping up by a few dollars gains little.
fn Merchant.softening(self, offer: Deal, reaction: Reaction) -> Greed {
  match reaction {
    :reasonable | :generous => base_softening + min(@concession(offer), most_extra_softening)
    :stubborn | :insulting => 0
  }
}

// With her patience gone, she'd sooner take a thin profit than lose a polite buyer.
fn Merchant.profit_to_settle_for(self, asked: Price, reaction: Reaction) -> Price {
  is_last_chance = @patience == 0 and reaction is :reasonable | :generous
  percent = if is_last_chance { last_chance_percent } else { settling_percent }
  asked * percent / 100
}

// If what she has learned would put her price up, she comes down from her old one instead, half as
// fast as she softens.
fn Merchant.profit_to_ask(self, terms: Terms, softening: Greed, is_bluffing: Bool) -> Price {
  claim every earlier in @quoted {
    if earlier.terms.covers(terms) { @character.values.total(terms) + result <= earlier.price }
  }

  room = Feature.all.sum(feature => if terms.includes(feature) {
    @room(feature, is_bluffing)
  } else {
    0
  })

  hoped = room * @greed / 100
  least = if is_bluffing { @least_quoted(terms) } else { @least_but_for_bluff(terms) }
  ceiling = least else return hoped
  min(hoped, (ceiling - @character.values.total(terms)) * (100 - softening / 2) / 100)
}

fn Merchant.capped(self, terms: Terms, hoped: Int) -> Deal {
  claim result.terms == terms
  claim if terms.covers(@quote.terms) { result.price >= min(hoped, @quote.price) }

  Deal { terms, price: min(hoped, @least_quoted(terms) else hoped) }
}

// The least that she has ever asked for these terms, or for more than these.
fn Merchant.least_quoted(self, terms: Terms) -> Price? {
  least_price(@quoted, terms, @character.values)
}

// The least that she would have asked for them, if she hadn't been bluffing.
fn Merchant.least_but_for_bluff(self, terms: Terms) -> Price? {
  least_price(@quoted + @unbluffed, terms, @character.values)
}

fn least_price(quotes: [Deal], terms: Terms, costs: Costs) -> Price? {
  proved require every quote in quotes { quote.merchant_gain(costs) >= 0 }
  claim if result is some(price) { price >= costs.total(terms) }
  claim every quote in quotes {
    if quote.terms.covers(terms) { result is some(price) and price <= quote.price }
  }

  prove every quote in quotes {
    if quote.terms.covers(terms) { quote.price >= costs.total(terms) }
  }

  quotes.filter(quote => quote.terms.covers(terms)).map(quote => quote.price).min()
}

// What she thinks there is to be gained on a feature. She always hopes for something.
fn Merchant.room(self, feature: Feature, is_bluffing: Bool) -> Price {
  tag = @stall.tag(feature)
  cost = @character.values.value(feature)
  least_room = tag * least_room_percent / 100
  room = max(@guess.value(feature) - cost, least_room)
  if not is_bluffing or @character.feigned != feature { return room }
  max(room, tag * Care.great.percent / 100 + least_room - cost)
}
