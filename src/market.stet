// Sets up a bargain from a seed: what's on the stall, and what each side privately thinks of it.
import random { Rng }
import ./deal { Deal, Dollars, Feature, Stakes, Terms, Topic, Values }
import ./funds { Funds }

// The player types a good's name, so each is one word that means nothing else in a command.
pub data Good { name: Text, title: Text, tag: Dollars }

const pieces: [Good] = [
  Good { name: "gramophone", title: "wind-up gramophone", tag: 110 },
  Good { name: "armchair", title: "green velvet armchair", tag: 90 },
  Good { name: "desk", title: "roll-top desk", tag: 120 },
  Good { name: "trunk", title: "well-traveled trunk", tag: 80 },
  Good { name: "harmonium", title: "wheezy harmonium", tag: 100 },
  Good { name: "telescope", title: "brass telescope", tag: 115 },
  Good { name: "carpet", title: "faded Persian carpet", tag: 95 },
]

const teapot = Good { name: "teapot", title: "chipped teapot", tag: 30 }

const oddments: [Good] = [
  Good { name: "lamp", title: "fringed lamp", tag: 35 },
  Good { name: "owl", title: "stuffed owl", tag: 40 },
  Good { name: "globe", title: "out-of-date globe", tag: 30 },
  Good { name: "banjo", title: "three-string banjo", tag: 45 },
  Good { name: "mirror", title: "speckled mirror", tag: 35 },
  Good { name: "clock", title: "cuckoo clock", tag: 40 },
  Good { name: "gnome", title: "scowling gnome", tag: 20 },
  Good { name: "portrait", title: "portrait of a spaniel", tag: 25 },
  Good { name: "typewriter", title: "sticky typewriter", tag: 45 },
  Good { name: "birdcage", title: "gilt birdcage", tag: 25 },
]

const merchant_names: [Text] = [
  "Mrs. Okafor", "Old Marguerite", "Dot", "Madame Zelenka", "Aunt Bao",
]

// What both sides can see. `goods` is in the order of the first five features.
pub data Stall { merchant_name: Text, goods: [Good; 5], is_quiet: Bool }

pub fn Stall.good(self, feature: Feature) -> read Good? { @goods.get(Int(feature)) }

// The word that the player types for a feature.
pub fn Stall.name(self, feature: Feature) -> Str { @good(feature)?.name else feature.name }

pub fn Stall.feature_named(self, word: Str) -> Feature? {
  Feature.all.first_where(feature => @name(feature) == word)
}

pub fn Stall.goods_in(self, terms: Terms) -> List<Text> {
  goods = Feature.all.filter(feature => terms.includes(feature) and @good(feature) is not none)
  goods.map(good => copy @name(good))
}

// The going rate, around which both sides' values are drawn.
pub fn Stall.tag(self, feature: Feature) -> Dollars {
  match feature {
    :piece | :teapot | :second_extra | :third_extra | :fourth_extra => @goods[Int(feature)].tag
    :saturday => 14
    :tonight => 26
    :half => 12
    :later => 22
  }
}

pub fn Stall.tags(self, terms: Terms) -> Int {
  Feature.all.sum(feature => if terms.includes(feature) { @tag(feature) } else { 0 })
}

pub fn Stall.is_under_half_tags(self, offer: Deal) -> Bool { offer.price * 2 < @tags(offer.terms) }

// How much the buyer wants something, as a percentage of its tag.
pub table Interest | for_piece: Int | for_others: Int {
  low              | 85             | 30
  fair             | 105            | 90
  high             | 130            | 160
}

pub fn Interest.percent(self, topic: Topic) -> Int {
  if topic == :piece { @for_piece } else { @for_others }
}

// How much the merchant minds giving something up, as a percentage of its tag.
pub table Care | percent: Int {
  slight       | 15
  ordinary     | 60
  great        | 140
}

// The number of turns that a side will put up with.
pub type Patience = Int where 0 <= it <= 10

pub data Buyer {
  values: Values,
  patience: Patience,
  funds: Funds? = none,  // on arriving at the stall, if it's part of a day
}

// Giving less never costs her more. Otherwise a thin price for delivery tonight would leave her to
// choose between asking more for Saturday and taking a loss on it.
pub type Costs = Values
  where it.value(:saturday) <= it.value(:tonight) and it.value(:half) <= it.value(:later)

pub data Character {
  values: Costs,
  care: [Care; 7],    // by topic
  feigned: Feature?,  // A piece of junk that she pretends to treasure.
  misleading: Topic,  // If this is a good, its look tells the opposite of the truth.
  chases: Bool,       // Whether she'll call a serious buyer back.
  patience: Patience,
  warns_at: Int where 2 <= it <= 3,  // She shows her impatience once this little of it is left.
}

// How much she lets the buyer believe that she cares.
pub fn Character.shown_care(self, feature: Feature) -> Care {
  if @feigned == feature { :great } else { @care[Int(feature.topic)] }
}

// The buyer's clue to a bluff, which is usually right.
pub fn Character.looks_neglected(self, feature: Feature) -> Bool {
  (@feigned == feature) != (@misleading == feature.topic)
}

pub data Market { stall: Stall, buyer: Buyer, character: Character }

pub fn Market.stakes(self) -> Stakes {
  Stakes { buyer: @buyer.values, merchant: @character.values }
}

pub fn Market.new(seed: u64) -> Market {
  claim 6 <= result.buyer.patience <= 9

  // She starts with more patience than she warns at, so there's always a warning to give.
  claim result.character.warns_at < 5 <= result.character.patience <= 9

  var rng = random.new(seed)
  stall = draw_stall(edit rng)
  buyer = draw_buyer(edit rng, stall)
  character = draw_character(edit rng, stall)
  Market { stall, buyer, character }
}

fn draw_stall(edit rng: Rng) -> Stall {
  merchant_name = merchant_names[rng.below(merchant_names.size)]
  piece = pieces[rng.below(pieces.size)]
  others = rng.sample(oddments, 3)
  is_quiet = rng.below(2) == 0
  Stall { merchant_name, goods: [piece, teapot, others[0], others[1], others[2]], is_quiet }
}

// Interests are dealt from a fixed hand, so that there's always something to want and to spare.
fn draw_buyer(edit rng: Rng, stall: Stall) -> Buyer {
  var interests: [Interest; 7] = [
    Interest.all[rng.below(3)],
    :low,
    :low,
    :fair,
    :fair,
    :high,
    :high,
  ]
  rng.shuffle(edit interests[1..])
  percents = Topic.all.map(topic => interests[Int(topic)].percent(topic))
  Buyer { values: draw_values(edit rng, stall, percents), patience: rng.between(6, 9) }
}

fn draw_character(edit rng: Rng, stall: Stall) -> Character {
  var care: [Care; 7] = [:ordinary, :slight, :slight, :ordinary, :great, :ordinary, :ordinary]
  if rng.below(4) == 0 { care[4] = :ordinary }  // An attachment mustn't be a safe bet.
  rng.shuffle(edit care[1..5])
  care[Int(Topic.delivery)] = Care.all[rng.below(3)]
  care[Int(Topic.payment)] = Care.all[rng.below(3)]
  values = as_costs(draw_values(edit rng, stall, care.map(level => level.percent)))
  junk = deal.extras.filter(extra => care[Int(extra.topic)] == :slight)
  feigned = if rng.below(3) == 0 { none } else { rng.choice(junk) }
  misleading = Topic.all[rng.between(1, 5)]
  Character {
    values,
    care,
    feigned,
    misleading,
    chases: rng.below(100) < if stall.is_quiet { 85 } else { 25 },
    patience: rng.between(5, 9),
    warns_at: rng.between(2, 3),
  }
}

// Each value strays a little from its topic's percentage, so a tag never gives one away.
fn draw_values(edit rng: Rng, stall: Stall, percents: [Int]) -> Values {
  var by_feature: [Dollars; 9] = [0; 9]
  for feature in Feature.all {
    percent = percents[Int(feature.topic)] + rng.between(-12, 12)
    by_feature[Int(feature)] = (stall.tag(feature) * percent).ceil_div(100)
  }

  Values { by_feature }
}

// Where she hardly cares, the straying can put her values out of order by a few dollars.
fn as_costs(drawn: Values) -> Costs {
  claim never panics

  var by_feature = drawn.by_feature
  by_feature[Int(Feature.saturday)] = min(drawn.value(:saturday), drawn.value(:tonight))
  by_feature[Int(Feature.half)] = min(drawn.value(:half), drawn.value(:later))
  Values { by_feature }
}
