// What the merchant believes about the buyer. She keeps a probability for every combination of
// interests that a buyer could have, and revises them by Bayes' rule after each offer.
import ./deal { Deal, Dollars, Feature, Terms, Topic, Values }
import ./market { Interest, Stall }

// One kind of buyer: an interest for each topic.
type Profile = [Interest; 7]

const profiles: List<Profile> = List.filled_by(3.pow(7), number => numbered_profile(number))

fn numbered_profile(number: Size) -> Profile {
  var profile: Profile = [:low; 7]
  for at in 0..7 { profile[at] = Interest.all[number / 3.pow(at) % 3] }
  profile
}

// How likely a buyer with each interest is to treat a topic this way, relative to the others.
// `owned` is for a good that was bought at an earlier stall. Another is worth $0 whatever the
// buyer's interest, so nothing that they do about it is evidence, and its row favors no interest.
table Sign | low: F64 | fair: F64 | high: F64 {
  added    | 1.0      | 3.0       | 6.0
  asked    | 1.0      | 1.6       | 2.4
  kept     | 1.0      | 1.15      | 1.3
  ignored  | 1.25     | 1.1       | 1.0
  dropped  | 5.0      | 2.0       | 1.0
  owned    | 1.0      | 1.0       | 1.0
}

fn Sign.likelihood(self, interest: Interest) -> F64 {
  match interest {
    :low => @low
    :fair => @fair
    :high => @high
  }
}

pub type Belief {
  chances: List<F64>,                    // The probability of each of `profiles`.
  pub readonly bought: List<Text> = [],  // The goods that the buyer got at earlier stalls.
}

pub fn Belief.new() -> Belief {
  Belief { chances: List.filled(profiles.size, 1.0 / F64(profiles.size)) }
}

// What the next merchant starts out believing. Profiles that agree on the teapot, delivery and
// payment share their chances evenly, which forgets all that was learned about anything else.
pub fn Belief.passed_on(self, sold: [Text]) -> Belief {
  claim result.bought == @bought + sold

  var next = copy self
  next.bought.extend(sold)

  // If nothing was learned she has to play just as she does alone, and the sums would round.
  if @chances == Belief().chances { return next }

  var totals = [0.0; gossip_groups]
  for at, profile in profiles { totals[gossip_group(profile)] += @chances[at] }
  group_size = F64(profiles.size / gossip_groups)
  next.chances = profiles.map(profile => totals[gossip_group(profile)] / group_size)
  next
}

const gossip_groups = 3 * 3 * 3

fn gossip_group(profile: Profile) -> Int {
  9 * Int(profile[Int(Topic.teapot)])
    + 3 * Int(profile[Int(Topic.delivery)])
    + Int(profile[Int(Topic.payment)])
}

pub fn Belief.is_owned(self, stall: Stall, feature: Feature) -> Bool {
  @bought.has(stall.name(feature))
}

// Learns from an offer, and from how it differs from the buyer's previous one.
pub fn Belief.hear_offer(edit self, stall: Stall, previous: Deal?, offer: Deal) {
  before = previous?.terms else Terms {}
  var signs = Topic.all.map(topic => sign(topic, before, offer.terms))
  for feature in Feature.all {
    if @is_owned(stall, feature) { signs[Int(feature.topic)] = :owned }
  }

  by_interest = Interest.all.map(interest => @values_at(stall, interest))
  @revise(profile => {
    values = values_of(by_interest, profile)
    var likelihood = price_likelihood(values, previous, offer)
    for at, each in signs { likelihood *= each.likelihood(profile[at]) }
    likelihood
  })
}

pub fn Belief.hear_question(edit self, stall: Stall, feature: Feature) {
  if @is_owned(stall, feature) { return }
  @revise(profile => Sign.asked.likelihood(profile[Int(feature.topic)]))
}

fn sign(topic: Topic, before: Terms, now: Terms) -> Sign {
  match (touches(before, topic), touches(now, topic)) {
    (false, true) => :added
    (true, true) => :kept
    (false, false) => :ignored
    (true, false) => :dropped
  }
}

fn touches(terms: Terms, topic: Topic) -> Bool {
  Feature.all.any(feature => feature.topic == topic and terms.includes(feature))
}

// She expects a buyer to open at about 65% of what the terms are worth to them, to give up about
// a quarter of what they stand to gain with each concession, and seldom to offer a loss. So a
// large concession, or a good price for something added, shows a buyer who values it. The tails
// are long, because buyers play games too.
fn price_likelihood(values: Values, previous: Deal?, offer: Deal) -> F64 {
  gain = F64(offer.buyer_gain(values))
  expected = match previous {
    some(earlier) => 0.75 * F64(earlier.buyer_gain(values))
    none => 0.35 * F64(values.total(offer.terms))
  }

  surprise = (gain - expected) / 15.0
  (if gain < 0.0 { 0.2 } else { 1.0 }) / (1.0 + surprise * surprise)
}

fn Belief.revise(edit self, likelihood: fn(Profile) -> F64) {
  for at, profile in profiles { @chances[at] *= likelihood(profile) }
  total = @chances.sum()
  for edit chance in @chances { chance /= total }
}

// What each thing is worth to a buyer who has this interest in it, unless they already own one.
fn Belief.values_at(self, stall: Stall, interest: Interest) -> Values {
  var by_feature: [Dollars; 9] = [0; 9]
  for feature in Feature.all {
    if @is_owned(stall, feature) { continue }
    by_feature[Int(feature)] = stall.tag(feature) * interest.percent(feature.topic) / 100
  }

  Values { by_feature }
}

fn values_of(by_interest: [Values], profile: Profile) -> Values {
  var by_feature: [Dollars; 9] = [0; 9]
  for feature in Feature.all {
    interest = profile[Int(feature.topic)]
    by_feature[Int(feature)] = by_interest[Int(interest)].value(feature)
  }

  Values { by_feature }
}

// The buyer's values, averaged over what she believes. A good that they own is worth $0.
pub fn Belief.guess(self, stall: Stall) -> Values {
  claim every feature: Feature {
    if @is_owned(stall, feature) { result.value(feature) == 0 }
  }

  var by_feature: [Dollars; 9] = [0; 9]
  for feature in Feature.all {
    if @is_owned(stall, feature) { continue }
    var percent = 0.0
    for at, profile in profiles {
      percent += @chances[at] * F64(profile[Int(feature.topic)].percent(feature.topic))
    }

    dollars = (F64(stall.tag(feature)) * percent / 100.0).round()
    by_feature[Int(feature)] = dollars.to_int() else panic("the chances add up to 1")
  }

  Values { by_feature }
}
