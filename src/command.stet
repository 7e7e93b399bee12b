// Reads a line that the player typed.
import ./bargain { Move }
import ./deal { Deal, Feature, Price, Terms }
import ./market { Stall }

pub type Command = play(Move) | check(Deal) | look | help

pub type Mistake =
  | unknown_word(Text)
  | bad_price
  | two_prices
  | needs_price
  | needs_piece
  | no_suggestion
  | no_subject

// These are skipped, so that an offer can be written as it would be said.
const filler: [Str] = [
  "offer", "the", "a", "b", "in", "and", "for", "it", "pay", "deliver", "please",
]

// An offer names only what it changes in the merchant's quote, or in her suggestion if it has a
// "b".
pub fn parse(line: Str, stall: Stall, quote: Deal, suggestion: Deal? = none) -> Command {
  claim if succeeds and result is :play(:accept(taken)) { taken == quote or taken == suggestion }

  spaced = line.lower_ascii().replace(",", " ")
  words = spaced.words().map(word => word.trim_chars(ascii_set("!?"))).filter(word => word != "")
  base = if words.has("b") { suggestion else fail Mistake.no_suggestion } else { quote }
  match words {
    [] | ["look"] => :look
    ["help"] => :help
    ["accept" | "deal"] | ["accept" | "deal", "a" | "b"] => :play(:accept(base))
    ["walk"] | ["walk", "away"] => :play(:walk)
    ["quit"] => :play(:quit)
    ["ask", ..] => :play(:ask(parse_subject(words[1..], stall)))
    ["check", ..] => :check(parse_offer(words[1..], stall, base))
    else => :play(:offer(parse_offer(words, stall, base)))
  }
}

fn parse_subject(words: [Str], stall: Stall) -> Feature {
  [word] = words.filter(each => each != "about" and each != "the") else fail Mistake.no_subject
  match word {
    "delivery" => :tonight
    "payment" => :later
    else => stall.feature_named(word) else fail Mistake.unknown_word(word)
  }
}

// What the words so far say about the next one. "Without the lamp and owl tonight" drops both
// goods, but asks for the delivery.
type Sense = adding | dropping | dropping_goods

fn parse_offer(words: [Str], stall: Stall, base: Deal) -> Deal {
  var terms = base.terms, price: Price? = none, sense = Sense.adding
  for word in words {
    if filler.has(word) { continue }
    if sense_of(word) is some(said) {
      sense = said
      continue
    }

    if word[0] is '$' | '0'..='9' {
      if price is not none { fail Mistake.two_prices }
      price = parse_price(word) else fail Mistake.bad_price
      sense = :adding  // "No, 80 and the teapot" asks for the teapot.
    } else {
      terms = changed(terms, word, sense, stall)
      if sense == :dropping { sense = :dropping_goods }
    }
  }

  // Otherwise "without the lamp" would offer her full price for less, and she'd snap it up.
  if price is none and base.terms.covers(terms) { fail Mistake.needs_price }
  Deal { terms, price: price else base.price }
}

table sense_of(word: Str) -> Sense? {
  "with" or "add" or "plus" or "throw" or "+" => :adding
  "without" or "drop" or "minus" or "no" or "-" => :dropping
  else                                        => none
}

fn parse_price(word: Str) -> Price? { Price.of(try word.trim_prefix("$").parse_digits(10)) }

fn changed(terms: Terms, word: Str, sense: Sense, stall: Stall) -> Terms {
  if sense != :dropping and word == "carry" { return Terms { ..terms, delivery: :carry } }
  if sense != :dropping and word == "cash" { return Terms { ..terms, payment: :cash } }

  name = if word[0] is '+' | '-' { word[1..] } else { word }
  feature = stall.feature_named(name) else fail Mistake.unknown_word(word)
  is_wanted = match word[0] {
    '+' => true
    '-' => false
    else => sense == :adding or (sense == :dropping_goods and stall.good(feature) is none)
  }

  if feature == :piece and not is_wanted { fail Mistake.needs_piece }
  terms.setting(feature, is_wanted)
}
