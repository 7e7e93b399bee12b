// The lines that a player types, what they mean by each, and ways to draw some.
import random { Rng }
import ../deal { Deal, Feature, Terms }
import ../fixtures { gives_no_more }
import ../market { Stall }
import ./reading { Intent, Seen }

// Lines that a player might type, whatever is on the stall.
pub type Line =
  | offers(u8, Terms)
  | nudges(u8)
  | nudges_b(u8)
  | adds(u8, Feature)
  | drops(u8, Feature)
  | throws_in(Feature)
  | prices_one(u8, Feature)  // Names a price for just that thing, and doesn't insist on it.
  | meets(u8)                // Offers one of the prices that she has asked so far.
  | accepts
  | accepts_b
  | asks(Feature)
  | walks
  | goes_back
  | idles(Idle)

// Lines that should cost nothing, and how the answer to each begins.
pub table Idle | text: Str         | answer: Str {
  look         | "look"            | "  Say"
  help         | "help"            | "  70"
  check        | "check 70 teapot" | "  $70 for"
  nonsense     | "70 with haddock" | "She doesn't follow"
  odd_accept   | "accept 70"       | "She doesn't follow"
  odd_ask      | "ask haddock"     | "She doesn't follow"
  cents        | "70.50"           | "A price is a whole number"
  two_prices   | "70 80"           | "One price at a time"
  relative     | "drop 10"         | "Name the whole price"
  no_price     | "carry"           | "Name a price"
  unclear      | "70 - teapot"     | "Do you mean"
  both_ways    | "70 half cash"    | "That says two things"
  stray_no     | "70? no!"         | "She can't tell what"
  unnamed      | "70 and add it"   | "Name the thing"
  no_time      | "70 deliver it"   | "Say when to deliver"
  pay_time     | "70 pay tonight"  | "Pay cash, half"
  no_subject   | "ask"             | "Ask about one thing"
}

pub fn Line.said(self, seen: Seen) -> (Text, Intent) {
  stall = seen.stall
  match self {
    :offers(price, terms) => in_full(stall, Deal { terms, price })
    :nudges(percent) => near_a(seen, percent, "", seen.a.terms)
    :nudges_b(price) =>
      ("b {price}", if seen.b is some(b) { :offering(Deal { ..b, price }) } else { :no_move })
    :adds(percent, feature) =>
      near_a(seen, percent, " with {stall.name(feature)}", seen.a.terms.setting(feature, true))
    :drops(_, :piece) => ("70 without {stall.name(:piece)}", :no_move)
    :drops(percent, feature) =>
      near_a(seen, percent, " without {stall.name(feature)}", seen.a.terms.setting(feature, false))
    :throws_in(feature) => {
      more = Deal { ..seen.a, terms: seen.a.terms.setting(feature, true) }
      is_more = not gives_no_more(more.terms, seen.a.terms)
      ("throw in the {stall.name(feature)}", if is_more { :offering(more) } else { :no_move })
    }
    :prices_one(price, feature) => {
      more = Deal { terms: seen.a.terms.setting(feature, true), price }
      ("add the {stall.name(feature)} for {price}", :offering(more))
    }
    :meets(which) => in_full(stall, seen.asked[Int(which) % seen.asked.size])
    :accepts => ("accept", :accepting(seen.a))
    :accepts_b => ("accept b", if seen.b is some(b) { :accepting(b) } else { :no_move })
    :asks(feature) => ("ask {stall.name(feature)}", :other_move)
    :walks => ("walk", :other_move)
    :goes_back => ("back", :going_back)
    :idles(idle) => (idle.text, :no_move)
  }
}

// Whether the player says it again if it's held back.
pub fn Line.is_insisted_on(self) -> Bool { self is not :prices_one(_, _) }

pub fn in_full(stall: Stall, offer: Deal) -> (Text, Intent) {
  signs =
    Feature.all[1..].map(f => "{if offer.terms.includes(f) { "+" } else { "-" }}{stall.name(f)}")
  ("{offer.price} {signs.join(" ")}", :offering(offer))
}

fn near_a(seen: Seen, percent: u8, words: Str, terms: Terms) -> (Text, Intent) {
  price = seen.a.price * (50 + percent % 50) / 100
  ("{price}{words}", :offering(Deal { terms, price }))
}

// Generated lines tend to end a game at once, so these mostly keep it going.
fn patient_line(edit rng: Rng) -> Line {
  feature = Feature.all[rng.below(Feature.all.size)]
  percent = u8(rng.below(45))
  match rng.below(32) {
    0 => :accepts
    1 => :accepts_b
    2 => :meets(percent)
    3 => :walks
    4..=5 => :throws_in(feature)
    6..=7 => :nudges_b(80 + 2 * percent)
    8..=11 => :asks(feature)
    12..=15 => :nudges(percent)
    16..=20 => :adds(percent, feature)
    21..=22 => :drops(percent, feature)
    23..=24 => :prices_one(percent, feature)
    else => :idles(Idle.all[rng.below(Idle.all.size)])
  }
}

pub fn patient_lines(edit rng: Rng, count: Size = 30) -> List<Line> {
  List.filled_by(count, _ => patient_line(edit rng))
}

// Drawn lines seldom earn a call-back, so this haggles politely over one thing and then walks.
pub fn angling_for_call_back(seed: u64) -> List<Line> {
  [:adds(30, Feature.all[Int(seed % 9)]), :nudges(30), :walks]
}

// Goes back up to three times before each line.
pub fn with_backs(edit rng: Rng, lines: [Line]) -> List<Line> {
  lines.flat_map(line => List.filled(rng.below(4), Line.goes_back) + [line])
}

fn shopping(edit rng: Rng) -> List<Line> {
  wishes: [Feature; 3] = [:teapot, :half, :later]
  opening: List<Line> = [:adds(40, wishes[rng.below(3)])]
  opening + patient_lines(edit rng, 6) + [Line.accepts_b, Line.accepts]
}

pub fn day_of_shopping(edit rng: Rng) -> [List<Line>; 3] {
  [shopping(edit rng), shopping(edit rng), shopping(edit rng)]
}
