// Reads a line that the player typed.
import ./bargain { Move }
import ./deal { Deal, Feature, Price, Terms }
import ./market { Stall }

pub type Command = play(Move) | check(Deal) | back | look | help

pub type Mistake =
  | unknown_word(Text)
  | bad_price
  | two_prices
  | relative_price
  | needs_price
  | needs_piece
  | no_suggestion
  | no_subject
  | unclear(Feature)  // The line could be asking for it or dropping it.
  | contradiction(Feature)
  | stray_no
  | nothing_named
  | needs_time
  | time_after_pay

// An offer names only what it changes in the merchant's quote, or in her suggestion if it has a
// "b".
pub fn parse(line: Str, stall: Stall, quote: Deal, suggestion: Deal? = none) -> Command {
  // The claims of `Game.respond` read the line too, so they need every line to get an answer.
  claim never panics
  claim terminates

  claim if succeeds and result is :play(:accept(taken)) { taken == quote or taken == suggestion }

  spaced = with_pauses_spaced(line.lower_ascii())
  spoken = spaced.words().list()
  base = if spoken.has("b") { suggestion else fail Mistake.no_suggestion } else { quote }
  match first_words(spoken) {
    [] | ["look"] => :look
    ["help"] => :help
    ["back"] | ["go", "back"] => :back
    ["accept" | "deal"] | ["accept" | "deal", "a" | "b"] => :play(:accept(base))
    ["walk"] | ["walk", "away"] => :play(:walk)
    ["quit"] => :play(:quit)
    ["ask", ..] => :play(:ask(parse_subject(spoken, stall)))
    ["check", ..] => :check(parse_offer(spoken[1..], stall, base))
    else => :play(:offer(parse_offer(spoken, stall, base)))
  }
}

// A pause is kept as a word, because "no, teapot" is the opposite of "no teapot".
fn with_pauses_spaced(take line: Text) -> Text {
  if line.has(',') { line = line.replace(",", " , ") }
  if line.has('!') { line = line.replace("!", " , ") }
  if line.has('?') { line = line.replace("?", " , ") }
  line
}

// Leaving out pauses, three words are enough to tell the commands apart.
fn first_words(spoken: [Str]) -> List<Str> {
  claim result.size <= spoken.size

  var words = List<Str>()
  for word in spoken {
    if word != "," { words.push(word) }
    if words.size == 3 { break }
  }

  words
}

fn parse_subject(spoken: [Str], stall: Stall) -> Feature {
  words = spoken.filter(each => each is not "," | "about" | "the")
  ["ask", word] = words else fail Mistake.no_subject
  match word {
    "delivery" => :tonight
    "payment" => :later
    else => stall.feature_named(word) else fail Mistake.unknown_word(word)
  }
}

// Something that the line asks for or drops.
data Wish { feature: Feature, is_wanted: Bool }

// What a word of an offer stands for.
type Token =
  | adds
  | drops
  | no
  | dash
  | pause
  | also
  | ends_list
  | deliver
  | pay
  | leads_in
  | filler
  | price
  | thing(Wish)   // The words before it have said whether it's wanted.
  | signed(Wish)  // As in "+teapot" or "-teapot".
  | carry
  | cash
  | end_of_line

// The words that let an offer be written as it would be said.
table link_of(word: Str) -> Token? {
  "with" or "add" or "plus" or "throw" or "+" => :adds
  "without" or "drop" or "minus"              => :drops
  "no"                                        => :no
  "-"                                         => :dash
  ","                                         => :pause
  "and"                                       => :also
  "for"                                       => :ends_list
  "deliver"                                   => :deliver
  "pay"                                       => :pay
  "the" or "a" or "in"                        => :leads_in
  "b" or "it" or "offer" or "please"          => :filler
  else                                        => none
}

fn token_of(word: Str, sense: Sense, stall: Stall) -> Token {
  if link_of(word) is some(link) { return link }
  if word[0] is '$' | '0'..='9' { return :price }

  // These two can't be dropped, since that wouldn't say what's wanted in their place.
  if word is "carry" | "cash" and sense is not :dropping | :after_no {
    return if word == "carry" { :carry } else { :cash }
  }

  is_signed = word[0] is '+' | '-'
  name = if is_signed { word[1..] } else { word }
  feature = stall.feature_named(name) else fail Mistake.unknown_word(word)
  if is_signed { return :signed(Wish { feature, is_wanted: word[0] == '+' }) }
  is_wanted = asks_for(sense, is_good(feature)) else fail Mistake.unclear(feature)
  :thing(Wish { feature, is_wanted })
}

fn is_good(feature: Feature) -> Bool { feature.topic is not :delivery | :payment }

fn Token.names_thing(self) -> Bool { self is :thing(_) | :signed(_) | :carry | :cash }

// Whether it asks for or drops a way to deliver or to pay.
fn Token.names_way(self) -> Bool {
  self is :carry | :cash or (self is :thing(wish) | :signed(wish) and not is_good(wish.feature))
}

fn Token.asks_for_time(self) -> Bool {
  self is :thing(wish) | :signed(wish) and wish.is_wanted and wish.feature.topic == :delivery
}

// What the words so far say about the next thing that's named.
type Sense =
  | plain
  | adding
  | dropping
  | maybe_dropping
  | after_no     // It drops the very next word, or it opens the offer and a pause follows.
  | after_goods  // Of a list of goods to drop, which a way to deliver or to pay would end.
  | mid_list     // Here a way to deliver or to pay could end the list or belong to it.

// Returns none where the words could mean either, since a wrong guess could end in a deal.
table asks_for(sense: Sense, is_good: Bool) -> Bool? {
  :plain or :adding         | _     => true
  :dropping or :after_no    | _     => false
  :after_goods or :mid_list | true  => false
  :after_goods              | false => true
  :mid_list                 | false => none
  :maybe_dropping           | _     => none
}

fn Sense.after(self, token: Token) -> Sense {
  match token {
    :adds => :adding
    :drops => :dropping
    :no => :after_no
    :pause | :dash if self == :after_no => :plain
    :dash => :maybe_dropping
    :ends_list | :deliver | :pay if self is :after_goods | :mid_list => :plain
    :also if self == :after_goods => :mid_list
    :thing(wish) if not wish.is_wanted and is_good(wish.feature) => :after_goods
    :thing(wish) if not wish.is_wanted => :mid_list
    :price | :thing(_) | :signed(_) | :carry | :cash => :plain
    :pause | :also | :ends_list | :deliver | :pay | :leads_in | :filler | :end_of_line => self
  }
}

// All that the words so far demand of the next one.
type Context {
  sense: Sense = :plain,
  is_opening: Bool = true,  // There have only been pauses, dashes and "no"s.
  has_price: Bool = false,
  awaits_time: Bool = false,  // A "deliver" hasn't yet been told when.
  is_paying: Bool = false,    // There has been a "pay", and no "deliver" since.
}

// What's wrong with this token coming next. If it breaks several rules, the first one answers.
fn Context.objection(self, next: Token) -> Mistake? {
  if next is :price {
    if @has_price { return :two_prices }
    if @sense is :adding | :dropping | :maybe_dropping { return :relative_price }
  }

  if @sense == :after_no and not (next is :thing(_) or (@is_opening and next is :pause | :dash)) {
    return :stray_no
  }

  if @sense is :adding | :dropping and not (next is :leads_in | :no or next.names_thing()) {
    return :nothing_named
  }

  if @awaits_time and (next is :end_of_line or (next.names_way() and not next.asks_for_time())) {
    return :needs_time
  }

  if @is_paying and next.asks_for_time() { :time_after_pay } else { none }
}

// This runs for every word, and a very long line is measurably slower if it isn't inlined.
inline fn Context.admit(edit self, next: Token) {
  if @objection(next) is some(mistake) { fail mistake }
  @sense = @sense.after(next)
  @is_opening = @is_opening and next is :no | :pause | :dash
  @has_price = @has_price or next is :price
  @awaits_time = next is :deliver or (@awaits_time and not next.asks_for_time())
  @is_paying = next is :pay or (@is_paying and next is not :deliver)
}

fn parse_offer(words: [Str], stall: Stall, base: Deal) -> Deal {
  // Nobody who says "deliver" ends up carrying it.
  claim if succeeds and words.has("deliver") { result.terms.delivery != :carry }

  // Nor does anyone get what they said "no" to, and only an opening "no" can name nothing.
  claim if succeeds {
    every at, word in words {
      if word == "no" and not is_preamble(words, at) {
        at + 1 < words.size
          and stall.feature_named(words[at + 1]) is some(thing)
          and not result.terms.includes(thing)
      }
    }
  }

  // A word that adds or drops always comes to its thing.
  claim if succeeds {
    every at in 0..=words.size {
      if awaits_thing(words, at) { at < words.size and leads_to_thing(words[at], stall) }
    }
  }

  // A time that's named after "pay" is never the delivery that's offered.
  claim if succeeds {
    every at, word in words {
      if follows_pay(words, at)
          and feature_in(word, stall) is some(time)
          and time.topic == :delivery {
        not result.terms.includes(time)
      }
    }
  }

  var wishes = List<Wish>(), price: Price? = none, context = Context {}
  for at, word in words {
    invariant if words[..at].has("deliver") {
      context.awaits_time
        or any wish in wishes { wish.is_wanted and wish.feature.topic == :delivery }
    }

    invariant if awaits_thing(words, at) {
      not context.is_opening and context.sense is :adding | :dropping | :after_no
    }

    invariant if follows_pay(words, at) { context.is_paying }
    invariant every i in 0..at {
      if follows_pay(words, i)
          and feature_in(words[i], stall) is some(time)
          and time.topic == :delivery {
        wishes.has(Wish { feature: time, is_wanted: false })
      }
    }

    invariant if context.is_opening {
      every i in 0..at { words[i] is "no" | "," | "-" }
    }

    invariant if at > 0 and words[at - 1] == "no" { context.sense == :after_no }
    invariant every i in 1..at {
      if words[i - 1] == "no" and not is_preamble(words, i - 1) {
        stall.feature_named(words[i]) is some(thing)
          and wishes.has(Wish { feature: thing, is_wanted: false })
      }
    }

    token = token_of(word, context.sense, stall)
    context.admit(token)
    if token is :price { price = parse_price(word) else fail Mistake.bad_price }
    add_wishes(edit wishes, token)
  }

  context.admit(:end_of_line)
  terms = granting(wishes, base.terms)

  // Otherwise "without the lamp" would offer her full price for less, and she'd snap it up.
  if price is none and base.terms.covers(terms) { fail Mistake.needs_price }
  Deal { terms, price: price else base.price }
}

fn parse_price(word: Str) -> Price? { Price.of(try word.trim_prefix("$").parse_digits(10)) }

fn add_wishes(edit wishes: List<Wish>, token: Token) {
  if token is :thing(wish) | :signed(wish) {
    if wish.feature == :piece and not wish.is_wanted { fail Mistake.needs_piece }
    wishes.push(wish)
  } else if token is :carry | :cash {
    dropped: [Feature; 2] = if token is :carry { [:saturday, :tonight] } else { [:half, :later] }
    for feature in dropped { wishes.push(Wish { feature, is_wanted: false }) }
  }
}

// Fails if one wish undoes another, as in "half in cash".
fn granting(wishes: [Wish], base: Terms) -> Terms {
  claim if succeeds {
    every wish in wishes { result.includes(wish.feature) == wish.is_wanted }
  }

  var terms = base
  for wish in wishes { terms = terms.setting(wish.feature, wish.is_wanted) }
  for wish in wishes {
    if terms.includes(wish.feature) != wish.is_wanted { fail Mistake.contradiction(wish.feature) }
  }

  terms
}

// The rest is for the claims of `parse_offer`, and goes by the words themselves and not by tokens.

// Nothing but turning her down has been said so far, and a pause or a dash comes next.
spec fn is_preamble(words: [Str], at: Int) -> Bool {
  0 <= at < words.size - 1
    and words[at + 1] is "," | "-"
    and every i in 0..at { words[i] is "no" | "," | "-" }
}

// Only small words have come since one that adds or drops.
spec fn awaits_thing(words: [Str], at: Int) -> Bool {
  at <= words.size and any i in 0..at {
    words[i] is "with" | "add" | "plus" | "throw" | "+" | "without" | "drop" | "minus"
      and every j in i + 1..at { words[j] is "the" | "a" | "in" | "no" }
  }
}

spec fn leads_to_thing(word: Str, stall: Stall) -> Bool {
  word is "the" | "a" | "in" | "no" | "carry" | "cash" or feature_in(word, stall) is not none
}

// There has been a "pay", and no "deliver" since.
spec fn follows_pay(words: [Str], at: Int) -> Bool {
  at <= words.size and any i in 0..at {
    words[i] == "pay" and every j in i..at { words[j] != "deliver" }
  }
}

spec fn feature_in(word: Str, stall: Stall) -> Feature? {
  stall.feature_named(if word.size > 0 and word[0] is '+' | '-' { word[1..] } else { word })
}
