// Reads a line that the player typed.
import ./bargain { Move }
import ./deal { Deal, Feature, Price, Terms }
import ./market { Stall }

pub type Command = play(Move) | check(Deal) | back | look | help

pub type Mistake =
  | unknown_word(Text)
  | bad_price
  | two_prices
  | relative_price
  | needs_price
  | needs_piece
  | no_suggestion
  | no_subject
  | unclear(Feature)  // The line could be asking for it or dropping it.
  | contradiction(Feature)
  | stray_no
  | nothing_named
  | needs_time
  | time_after_pay

// An offer names only what it changes in the merchant's quote, or in her suggestion if it has a
// "b".
pub fn parse(line: Str, stall: Stall, quote: Deal, suggestion: Deal? = none) -> Command {
  claim if succeeds and result is :play(:accept(taken)) { taken == quote or taken == suggestion }

  // A pause is kept as a word, because "no, teapot" is the opposite of "no teapot".
  spaced = line.lower_ascii().replace(",", " , ").replace("!", " , ").replace("?", " , ")
  spoken = spaced.words().list()
  words = spoken.filter(word => word != ",")
  base = if words.has("b") { suggestion else fail Mistake.no_suggestion } else { quote }
  match words {
    [] | ["look"] => :look
    ["help"] => :help
    ["back"] | ["go", "back"] => :back
    ["accept" | "deal"] | ["accept" | "deal", "a" | "b"] => :play(:accept(base))
    ["walk"] | ["walk", "away"] => :play(:walk)
    ["quit"] => :play(:quit)
    ["ask", ..] => :play(:ask(parse_subject(words[1..], stall)))
    ["check", ..] => :check(parse_offer(spoken[1..], stall, base))
    else => :play(:offer(parse_offer(spoken, stall, base)))
  }
}

fn parse_subject(words: [Str], stall: Stall) -> Feature {
  [word] = words.filter(each => each != "about" and each != "the") else fail Mistake.no_subject
  match word {
    "delivery" => :tonight
    "payment" => :later
    else => stall.feature_named(word) else fail Mistake.unknown_word(word)
  }
}

// The words that let an offer be written as it would be said.
type Link = adds | drops | no | dash | pause | also | ends_list | deliver | pay | leads_in | filler

table link_of(word: Str) -> Link? {
  "with" or "add" or "plus" or "throw" or "+" => :adds
  "without" or "drop" or "minus"              => :drops
  "no"                                        => :no
  "-"                                         => :dash
  ","                                         => :pause
  "and"                                       => :also
  "for"                                       => :ends_list
  "deliver"                                   => :deliver
  "pay"                                       => :pay
  "the" or "a" or "in"                        => :leads_in
  "b" or "it" or "offer" or "please"          => :filler
  else                                        => none
}

// What the words so far say about the next thing that's named.
type Sense =
  | plain
  | adding
  | dropping
  | maybe_dropping
  | after_no     // It drops the very next word, or it opens the offer and a pause follows.
  | after_goods  // Of a list of goods to drop, which a way to deliver or to pay would end.
  | mid_list     // Here a way to deliver or to pay could end the list or belong to it.

// What's wrong if this link comes before the thing that an earlier one needs. The end of the line
// counts as a pause.
table left_hanging(sense: Sense, link: Link, is_opening: Bool) -> Mistake? {
  :after_no            | :pause or :dash  | true => none
  :after_no            | _                | _    => :stray_no
  :adding or :dropping | :leads_in or :no | _    => none
  :adding or :dropping | _                | _    => :nothing_named
  _                    | _                | _    => none
}

table sense_after(sense: Sense, link: Link) -> Sense {
  _                         | :adds                          => :adding
  _                         | :drops                         => :dropping
  _                         | :no                            => :after_no
  :after_no                 | :pause or :dash                => :plain
  _                         | :dash                          => :maybe_dropping
  :after_goods or :mid_list | :ends_list or :deliver or :pay => :plain
  :after_goods              | :also                          => :mid_list
  _                         | _                              => sense
}

// Returns none where the words could mean either, since a wrong guess could end in a deal.
table asks_for(sense: Sense, is_good: Bool) -> Bool? {
  :plain or :adding         | _     => true
  :dropping or :after_no    | _     => false
  :after_goods or :mid_list | true  => false
  :after_goods              | false => true
  :mid_list                 | false => none
  :maybe_dropping           | _     => none
}

// Something that the line asks for or drops.
data Wish { feature: Feature, is_wanted: Bool }

// What "deliver" and "pay" demand of the words after them.
type Verbs { awaits_time: Bool = false, is_paying: Bool = false }

fn Verbs.note(edit self, link: Link) {
  if link == :deliver { self = Verbs { awaits_time: true } }
  if link == :pay { @is_paying = true }
}

fn Verbs.admit(edit self, wish: Wish) {
  if wish.feature.topic is not :delivery | :payment { return }
  is_time = wish.is_wanted and wish.feature.topic == :delivery
  if @awaits_time and not is_time { fail Mistake.needs_time }
  if @is_paying and is_time { fail Mistake.time_after_pay }
  @awaits_time = false
}

fn parse_offer(words: [Str], stall: Stall, base: Deal) -> Deal {
  // Nobody who says "deliver" ends up carrying it.
  claim if succeeds and words.has("deliver") { result.terms.delivery != :carry }

  // Nor does anyone get what they said "no" to, and only an opening "no" can name nothing.
  claim if succeeds {
    every at, word in words {
      if word == "no" and not is_preamble(words, at) {
        at + 1 < words.size
          and stall.feature_named(words[at + 1]) is some(thing)
          and not result.terms.includes(thing)
      }
    }
  }

  // A word that adds or drops always comes to its thing.
  claim if succeeds {
    every at in 0..=words.size {
      if awaits_thing(words, at) { at < words.size and leads_to_thing(words[at], stall) }
    }
  }

  // A time that's named after "pay" is never the delivery that's offered.
  claim if succeeds {
    every at, word in words {
      if follows_pay(words, at)
          and feature_in(word, stall) is some(time)
          and time.topic == :delivery {
        not result.terms.includes(time)
      }
    }
  }

  var wishes = List<Wish>(), price: Price? = none, sense = Sense.plain, verbs = Verbs {}
  start = words.find_where(word => word is not "no" | "," | "-") else words.size
  for at, word in words {
    invariant if words[..at].has("deliver") {
      verbs.awaits_time or any wish in wishes { wish.is_wanted and wish.feature.topic == :delivery }
    }

    invariant if awaits_thing(words, at) { at > start and sense is :adding | :dropping | :after_no }

    invariant if follows_pay(words, at) { verbs.is_paying }
    invariant every i in 0..at {
      if follows_pay(words, i)
          and feature_in(words[i], stall) is some(time)
          and time.topic == :delivery {
        wishes.has(Wish { feature: time, is_wanted: false })
      }
    }

    invariant if at > 0 and words[at - 1] == "no" { sense == :after_no }
    invariant every i in 1..at {
      if words[i - 1] == "no" and not is_preamble(words, i - 1) {
        stall.feature_named(words[i]) is some(thing)
          and wishes.has(Wish { feature: thing, is_wanted: false })
      }
    }

    if link_of(word) is some(link) {
      if left_hanging(sense, link, is_opening: at < start) is some(mistake) { fail mistake }
      sense = sense_after(sense, link)
      verbs.note(link)
    } else if word[0] is '$' | '0'..='9' {
      if price is not none { fail Mistake.two_prices }
      if sense is :after_no { fail Mistake.stray_no }
      if sense is :adding | :dropping | :maybe_dropping { fail Mistake.relative_price }
      price = parse_price(word) else fail Mistake.bad_price
      sense = :plain
    } else {
      sense = add_wishes(edit wishes, word, sense, stall)
      verbs.admit(wishes[wishes.size - 1])
    }
  }

  if left_hanging(sense, :pause, is_opening: false) is some(mistake) { fail mistake }
  if verbs.awaits_time { fail Mistake.needs_time }
  terms = granting(wishes, base.terms)

  // Otherwise "without the lamp" would offer her full price for less, and she'd snap it up.
  if price is none and base.terms.covers(terms) { fail Mistake.needs_price }
  Deal { terms, price: price else base.price }
}

fn parse_price(word: Str) -> Price? { Price.of(try word.trim_prefix("$").parse_digits(10)) }

// Reads a word that names part of the terms, and returns the sense for the next word.
fn add_wishes(edit wishes: List<Wish>, word: Str, sense: Sense, stall: Stall) -> Sense {
  if word is "carry" | "cash" and sense is not :dropping | :after_no {
    dropped: [Feature; 2] = if word == "carry" { [:saturday, :tonight] } else { [:half, :later] }
    for feature in dropped { wishes.push(Wish { feature, is_wanted: false }) }
    return :plain
  }

  is_signed = word[0] is '+' | '-'
  name = if is_signed { word[1..] } else { word }
  feature = stall.feature_named(name) else fail Mistake.unknown_word(word)
  if is_signed and sense is :after_no { fail Mistake.stray_no }
  is_good = stall.good(feature) is not none
  is_wanted = if is_signed {
    word[0] == '+'
  } else {
    asks_for(sense, is_good) else fail Mistake.unclear(feature)
  }

  if feature == :piece and not is_wanted { fail Mistake.needs_piece }
  wishes.push(Wish { feature, is_wanted })
  if is_wanted or is_signed { :plain } else if is_good { :after_goods } else { :mid_list }
}

// Fails if one wish undoes another, as in "half in cash".
fn granting(wishes: [Wish], base: Terms) -> Terms {
  claim if succeeds {
    every wish in wishes { result.includes(wish.feature) == wish.is_wanted }
  }

  var terms = base
  for wish in wishes { terms = terms.setting(wish.feature, wish.is_wanted) }
  for wish in wishes {
    if terms.includes(wish.feature) != wish.is_wanted { fail Mistake.contradiction(wish.feature) }
  }

  terms
}

// The rest is for the claims of `parse_offer`, and goes by the words themselves and not by links.

// Nothing but turning her down has been said so far, and a pause or a dash comes next.
spec fn is_preamble(words: [Str], at: Int) -> Bool {
  0 <= at < words.size - 1
    and words[at + 1] is "," | "-"
    and every i in 0..at { words[i] is "no" | "," | "-" }
}

// Only small words have come since one that adds or drops.
spec fn awaits_thing(words: [Str], at: Int) -> Bool {
  at <= words.size and any i in 0..at {
    words[i] is "with" | "add" | "plus" | "throw" | "+" | "without" | "drop" | "minus"
      and every j in i + 1..at { words[j] is "the" | "a" | "in" | "no" }
  }
}

spec fn leads_to_thing(word: Str, stall: Stall) -> Bool {
  word is "the" | "a" | "in" | "no" | "carry" | "cash" or feature_in(word, stall) is not none
}

// There has been a "pay", and no "deliver" since.
spec fn follows_pay(words: [Str], at: Int) -> Bool {
  at <= words.size and any i in 0..at {
    words[i] == "pay" and every j in i..at { words[j] != "deliver" }
  }
}

spec fn feature_in(word: Str, stall: Stall) -> Feature? {
  stall.feature_named(if word.size > 0 and word[0] is '+' | '-' { word[1..] } else { word })
}
