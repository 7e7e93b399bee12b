// Puts the words of an offer in every order, whether or not that makes sense, and judges each line
// by the rules about wording in README.md. Lines that make sense are in known_meanings.tests.
import random
import ./command
import ./deal { Deal, Terms }
import ./fixtures { offer, sample }
import ./narration

// A word or two of each kind, and then the rest.
const some_words: [Str] = [
  "80", "no", ",", "-", "with", "drop", "the", "it", "b", "deliver", "pay", "lamp", "tonight",
  "later", "cash", "+saturday",
]

const other_words: [Str] = [
  "$90", "!", "?", "add", "plus", "throw", "+", "without", "minus", "a", "in", "and", "for",
  "offer", "please", "desk", "teapot", "saturday", "carry", "half", "+owl", "-owl", "-tonight",
  "+half",
]

const quote = offer(150, [:second_extra, :third_extra, :half])
const suggestion = offer(160, [:teapot, :tonight])

type Outcome = read_as(Deal) | refused(Text)

fn outcome_of(line: Str) -> Outcome {
  order = command.parse(line, sample.stall, quote, suggestion) catch mistake {
    return :refused(narration.mistake(sample.stall, mistake))
  }

  :play(:offer(asked)) | :check(asked) = order else panic("it's an offer or a check")
  :read_as(asked)
}

fn is_pause(word: Str) -> Bool { word is "," | "!" | "?" | "-" }

fn is_signed(word: Str) -> Bool { word.size > 1 and word[0] is '+' | '-' }

fn unsigned(word: Str) -> Str {
  if is_signed(word) { word[1..] } else { word }
}

fn names_a_thing(word: Str) -> Bool {
  word is "carry" | "cash" or sample.stall.feature_named(word) is not none
}

fn names_a_way(word: Str) -> Bool {
  unsigned(word) is "carry" | "saturday" | "tonight" | "cash" | "half" | "later"
}

fn asks_for_delivery(word: Str, terms: Terms) -> Bool {
  terms.delivery != :carry and unsigned(word) == terms.delivery.name
}

fn is_in(word: Str, terms: Terms) -> Bool {
  sample.stall.goods_in(terms).has(word)
    or word == terms.delivery.name
    or word == terms.payment.name
}

// A line that breaks a rule is refused, and no other line gets that rule's answer.
fn Outcome.fits(self, is_kept: Bool, answer: Str) -> Bool {
  if is_kept { self != :refused(answer) } else { self is :refused(_) }
}

// Whatever a "no" might be turning down, the player doesn't end up with it.
fn heeds_each_no(words: [Str], outcome: Outcome) -> Bool {
  var is_kept = true
  for at, word in words {
    if word != "no" { continue }
    next = words.get(at + 1) else ""
    if is_pause(next) and words[..at].all(each => each == "no" or is_pause(each)) { continue }
    if outcome is :read_as(asked) and is_in(next, asked.terms) { return false }
    is_kept = is_kept and names_a_thing(next)
  }

  outcome.fits(is_kept, "She can't tell what you're turning down. Say only what you're offering.")
}

// Each word that adds or drops has a thing to act on, which ends up in the deal or out of it.
fn heeds_each_change(words: [Str], outcome: Outcome) -> Bool {
  var is_kept = true
  for at, word in words {
    adds = word is "with" | "add" | "plus" | "throw" | "+"
    if not adds and word is not "without" | "drop" | "minus" { continue }
    var end = at + 1
    while words.get(end) is some("the" | "a" | "in" | "no") { end += 1 }
    thing = words.get(end) else ""
    is_kept = is_kept and names_a_thing(unsigned(thing))
    is_wanted = if is_signed(thing) { thing[0] == '+' } else { adds and words[end - 1] != "no" }
    if outcome is :read_as(asked) and is_in(unsigned(thing), asked.terms) != is_wanted {
      return false
    }
  }

  outcome.fits(is_kept, "Name the thing that you want to add or drop.")
}

// With "for" in place of "deliver" and "pay", a line shows what it asks for. It has to be read just
// the same if it keeps the rules for those two words.
fn heeds_each_verb(words: [Str], outcome: Outcome) -> Bool {
  plain = words.map(word => if word is "deliver" | "pay" { "for" } else { word })
  :read_as(asked) = outcome_of(plain.join(" ")) else return outcome is :refused(_)
  var answers = List<Text>()
  for at, word in words {
    rest = words[at + 1..]
    if word == "deliver"
        and not (rest.first_where(each => names_a_way(each)) is some(way)
          and asks_for_delivery(way, asked.terms)) {
      answers.push("Say when to deliver it: saturday or tonight.")
    }

    if word == "pay"
        and rest[..rest.find("deliver") else rest.size].any(
          each => asks_for_delivery(each, asked.terms)
        ) {
      answers.push(
        "Pay cash, half or later. If you mean delivery, say \"deliver\" before the time."
      )
    }
  }

  match outcome {
    :read_as(same) => answers.is_empty() and same == asked
    :refused(answer) => answers.has(answer)
  }
}

// Returns whether the line was understood.
fn judge(words: [Str]) -> Bool {
  if words.all(word => word is "," | "!" | "?") { return true }  // That's a look.
  line = words.join(" ")
  outcome = outcome_of(line)
  is_right = heeds_each_no(words, outcome)
    and heeds_each_change(words, outcome)
    and heeds_each_verb(words, outcome)
    and outcome_of("check {line}") == outcome
  if not is_right { panic("{line} was {outcome}") }
  outcome is :read_as(_)
}

// Judges every line of this many words, and returns how many were understood.
fn judge_all(choices: [Str], size: Int) -> Int {
  var understood = 0
  for number in 0..choices.size.pow(size) {
    words = List.filled_by(size, at => choices[number / choices.size.pow(at) % choices.size])
    if judge(words) { understood += 1 }
  }

  understood
}

test "every short line keeps the rules about wording" {
  set_time_limit(120s)
  for size in 1..=3 {
    expect judge_all(some_words + other_words, size) >= 10.pow(size) / 2
  }

  expect judge_all(some_words, 4) >= 5000
}

// Words drawn at random are nearly always refused, so a word only stays if the line still reads.
test "long lines keep the rules about wording" (seed: u64) {
  var rng = random.new(seed), words: List<Str> = ["80"]
  choices = some_words + other_words
  for _ in 0..100 {
    var longer = copy words
    at = rng.below(words.size + 1)
    for _ in 0..=rng.below(3) { longer.insert(at, choices[rng.below(choices.size)]) }
    if judge(longer) { words = longer }
  }
}
