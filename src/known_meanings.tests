// Strings together things that a player might say, and checks that each line is read as it was
// meant, or else refused. A deal is binding, so no other reading will do.
import ./command
import ./deal { Deal, Feature, Terms }
import ./fixtures { offer, sample }

// A phrase `runs_on` if it ends in a list of things to leave out, which a bare good would join.
table Phrase  | text: Str                   | wants: Str | drops: Str         | runs_on: Bool {
  price       | "80"                        | ""         | ""                 | false
  for_price   | "for $80"                   | ""         | ""                 | false
  teapot      | "teapot"                    | "teapot"   | ""                 | false
  the_lamp    | "the lamp"                  | "lamp"     | ""                 | false
  with_gnome  | "with a gnome"              | "gnome"    | ""                 | false
  throw_in    | "throw in the teapot"       | "teapot"   | ""                 | false
  plus_owl    | "+owl"                      | "owl"      | ""                 | false
  tonight     | "deliver it tonight"        | "tonight"  | ""                 | false
  later       | "pay later"                 | "later"    | ""                 | false
  carry       | "carry it"                  | ""         | "saturday tonight" | false
  cash        | "in cash"                   | ""         | "half later"       | false
  minus_owl   | "-owl"                      | ""         | "owl"              | false
  no_lamp     | "no lamp"                   | ""         | "lamp"             | true
  without_owl | "without the owl"           | ""         | "owl"              | true
  bare_later  | "later"                     | "later"    | ""                 | false
  drop_round  | "drop it tonight"           | "tonight"  | ""                 | false
  saturday    | "with saturday"             | "saturday" | ""                 | false
  half        | "pay half"                  | "half"     | ""                 | false
  swap        | "drop the lamp for a gnome" | "gnome"    | "lamp"             | false
  no_saturday | "no saturday"               | ""         | "saturday"         | true
  drop_terms  | "without saturday and half" | ""         | "saturday half"    | true
  drop_mixed  | "drop the owl and saturday" | ""         | "owl saturday"     | true
  drop_both   | "drop the lamp and owl"     | ""         | "lamp owl"         | true
}

fn Phrase.is_price(self) -> Bool { self is :price | :for_price }

fn Phrase.is_bare_good(self) -> Bool { self is :teapot | :the_lamp }

// The last word of each of these could be either asked for or dropped.
fn Phrase.has_two_readings(self) -> Bool { self is :drop_round | :drop_terms | :drop_mixed }

// Ways to begin a line or to join two phrases. None is meant to say anything about the deal.
const starts: [Str] = ["", "offer ", "no, ", "No! ", "no , ", "no? ", "no - ", "no, no, "]
const joints: [Str] = [" ", ", ", " and ", " - ", ", no, "]

// Her quote has some things to drop, and lacks some to ask for.
const quote = offer(150, [:second_extra, :third_extra, :saturday, :half])

fn features(names: Str) -> List<Feature> {
  names.words().map(name => sample.stall.feature_named(name) else panic("not on the stall"))
}

// Returns none if the phrases contradict each other.
fn meaning(phrases: [Phrase]) -> Terms? {
  wanted = phrases.flat_map(phrase => features(phrase.wants))
  dropped = phrases.flat_map(phrase => features(phrase.drops))
  var terms = quote.terms
  for feature in dropped { terms = terms.setting(feature, false) }
  for feature in wanted { terms = terms.setting(feature, true) }
  if not wanted.all(feature => terms.includes(feature)) { return none }
  if dropped.any(feature => terms.includes(feature)) { return none }
  terms
}

// Returns false if the line was refused.
fn is_understood(line: Str, phrases: [Phrase]) -> Bool {
  order = command.parse(line, sample.stall, quote) catch _ { return false }
  price = if phrases.any(phrase => phrase.is_price()) { 80 } else { quote.price }
  meant = meaning(phrases).map(terms => command.Command.play(:offer(Deal { terms, price })))
  expect (line, some(order)) == (line, meant)
  true
}

test "one thing and a price are understood, however the line begins" {
  for start in starts {
    for phrase in Phrase.all.filter(each => not each.is_price() and not each.has_two_readings()) {
      expect is_understood("{start}{phrase.text} for 80", [phrase, :price])
      expect is_understood("{start}80, {phrase.text}", [:price, phrase])
    }
  }
}

test "any two things are read as meant, and only refused if they're unclear" {
  for first in Phrase.all.filter(each => not each.is_price()) {
    for second in Phrase.all.filter(each => not each.is_price()) {
      if first.runs_on and second.is_bare_good() { continue }
      for joint in joints {
        is_clear = meaning([first, second]) is not none
          and not (first.has_two_readings() or second.has_two_readings())
          and not (first.runs_on and second == :bare_later)
          and not (first is :later | :half and second == :saturday)  // It needs a "deliver".
          and joint != " - "                                         // It could be a minus sign.
        line = "80 {first.text}{joint}{second.text}"
        is_read = is_understood(line, [:price, first, second])
        expect if joint == ", no, " { not is_read } else { is_read or not is_clear }
      }
    }
  }
}

test "a line is read as meant or refused" (start: u8, said: List<(Phrase, u8)>) {
  var line: Text = starts[Int(start) % starts.size], phrases = List<Phrase>()
  for (phrase, joint) in said {
    if phrases.last() is some(before) {
      if before.runs_on and phrase.is_bare_good() { continue }
      line.add(joints[Int(joint) % joints.size])
    }

    line.add(phrase.text)
    phrases.push(phrase)
    _ = is_understood(line, phrases)
  }
}

// Every way to add or drop a good could as well be said of some dollars.
test "an amount to add or take off is never taken for the price" {
  amount = each("10", "$10", "10 and the gnome")
  var verbs = List<Text>()
  for verb in ["with", "add", "plus", "throw in", "without", "drop", "minus", "+", "-"] {
    verbs.append([verb, "{verb} it", "{verb} a", "please {verb}", "b {verb}", "teapot {verb}"])
  }

  for start in starts {
    for verb in verbs {
      line = "{start}{verb} {amount}"
      order: command.Command? = command.parse(line, sample.stall, quote, quote) catch _ { none }
      expect (line, order) == (line, none)
    }
  }
}
