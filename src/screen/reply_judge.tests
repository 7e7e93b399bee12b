// Judges the answer to one line.
import ../deal { Deal, Feature, Values }
import ../fixtures { gives_no_more }
import ./lines { Line }
import ./reading { Intent, Seen, is_call_back, printed_deal }

// A line, and all that came of it.
pub data Reply {
  line: Line,
  intent: Intent,
  screen: Text,
  is_free: Bool,  // It left the bargain just as it was.
}

// Judges a reply by what the player had seen before it, and by their own values.
pub fn expect_fair_reply(seen: Seen, values: Values, reply: Reply) {
  if reply.intent is :offering(asked) | :accepting(asked) and seen.is_short_for(asked) {
    (purse, credit) = seen.money else panic("it's a day")
    expect reply.screen.lines()[1..]
      == ["You can't pay for that. Purse ${purse}, credit ${credit}."]
    expect reply.is_free
  } else if seen.held != reply.intent and doubt(seen, reply.intent, values) is some(warning) {
    expect reply.screen.contains(warning) and reply.screen.count("Say it again") == 1
    expect reply.is_free
  } else {
    expect not reply.screen.contains("Say it again")
    expect_fair_outcome(seen, reply)
    expect_fair_quotes(seen, reply.intent, reply.screen)
  }
}

// The words that should hold a line back, unless it's being said again.
fn doubt(seen: Seen, intent: Intent, values: Values) -> Text? {
  match intent {
    :offering(offer) if is_too_late(seen, offer) => none
    :offering(asked) | :accepting(asked) if asked.buyer_gain(values) < 0 => "worse for you"
    :offering(offer) => {
      tags = Feature.all.filter(f => offer.terms.includes(f)).sum(f => seen.stall.tag(f))
      if offer.price < tags.ceil_div(2) { "under half the tags" } else { none }
    }
    :accepting(_) | :going_back | :other_move | :no_move => none
  }
}

fn meets_her_price(seen: Seen, offer: Deal) -> Bool {
  seen.asked.any(quote => gives_no_more(offer.terms, quote.terms) and offer.price >= quote.price)
}

fn is_too_late(seen: Seen, offer: Deal) -> Bool {
  not seen.can_haggle and not meets_her_price(seen, offer)
}

// The deal, the counteroffer or the walkout is one that the line could lead to.
fn expect_fair_outcome(seen: Seen, reply: Reply) {
  screen = reply.screen
  struck = printed_deal(screen, "Result", seen.stall)
  expect screen.contains("shakes on it") == (struck is not none)
  match reply.intent {
    :accepting(quote) => { expect struck == quote }
    :offering(offer) if not is_too_late(seen, offer) => {
      if meets_her_price(seen, offer) or struck is not none { expect struck == offer }
      if printed_deal(screen, "A:", seen.stall) is some(counter) {
        expect counter.terms == offer.terms and counter.price > offer.price
      }
    }
    :other_move => { expect struck is none }
    :offering(_) | :going_back | :no_move => { expect reply.is_free }
  }

  if screen.contains("We're closed") { expect seen.was_warned }
  if reply.line is :idles(idle) { expect screen.starts_with(idle.answer) }
}

// Only a counteroffer or a call-back may change B, and only those and `back` may change A.
fn expect_fair_quotes(seen: Seen, intent: Intent, screen: Str) {
  shown = printed_deal(screen, "A:", seen.stall)
  if intent == :going_back {
    expect shown == step_back(seen)
    expect screen.starts_with(if shown is none { "There's nothing to go back to." } else { "  A:" })
  }

  a = shown else return
  b = printed_deal(screen, "B:", seen.stall)
  if not seen.is_new_quote(intent, screen) {
    expect b == seen.b and (intent == :going_back or a == seen.a)
  }

  if is_call_back(screen) {
    is_outdone =
      seen.b is some(last) and gives_no_more(last.terms, a.terms) and a.price <= last.price
    expect b == if is_outdone { none } else { seen.b }
  }

  expect_no_dearer(a, seen.asked)
  if b is some(other) { expect_no_dearer(other, seen.asked + [a]) }
  expect_true_money(seen, screen)
}

// Returns the A that `back` should print.
fn step_back(seen: Seen) -> Deal? {
  choices = seen.recent.filter(terms => terms != seen.b?.terms)
  if choices.size == 1 { return none }
  var cheapest = Deal { terms: choices[(seen.steps_back + 1) % choices.size], price: 0 }
  while not meets_her_price(seen, cheapest) { cheapest.price += 1 }
  cheapest
}

fn expect_no_dearer(quote: Deal, asked: [Deal]) {
  for earlier in asked {
    if gives_no_more(quote.terms, earlier.terms) { expect quote.price <= earlier.price }
  }
}

// In a day, the purse and the credit come under A and B, with whichever can't be paid for.
pub fn expect_true_money(seen: Seen, screen: Str) {
  (purse, credit) = seen.money else return
  a = printed_deal(screen, "A:", seen.stall) else panic("no A")
  b = printed_deal(screen, "B:", seen.stall)
  remark = match (seen.is_short_for(a), b is some(other) and seen.is_short_for(other)) {
    (false, false) => ""
    (true, false) => " You can't pay for A."
    (false, true) => " You can't pay for B."
    (true, true) => " You can't pay for A or B."
  }

  expect screen.contains(")\nPurse ${purse}, credit ${credit}.{remark}\n")
}
