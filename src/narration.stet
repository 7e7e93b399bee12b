// What the player is told while the bargain lasts.
import printf
import ./bargain { Bargain, Ending, Event }
import ./command { Mistake }
import ./deal { Deal, Feature, Terms }
import ./funds { Funds }
import ./market { Stall }
import ./merchant { Hunch, Reaction, Suggestion }
import ./page { Page, in_words, signed }

pub fn day_heading(edit out: Page, day: u64, position: Int, stall_count: Int) {
  out.line("THROW IN THE TEAPOT (day {day}, stall {position} of {stall_count})")
  out.line()
  if position == 1 {
    out.say(
      "One purse has to last {in_words(stall_count)} stalls. Cash comes out of it, and what you "
        + "pay next month comes out of your credit. The merchants talk to each other."
    )
    out.line()
  }
}

pub fn opening(edit out: Page, bargain: Bargain, a: Deal, is_first: Bool) {
  stall = bargain.market.stall
  out.say(
    "You've stopped at {stall.merchant_name}'s stall for the {stall.goods[0].title}, and "
      + "there are one or two other things. Pay as far below what it's all worth to you as you can. "
      + "She has her own values and her own patience, and she's watching to learn yours."
  )
  out.line()
  stall_sheet(edit out, bargain)
  out.line()
  if is_first { help(edit out) } else { out.say("Word of you has got here first.") }
  out.line()
  out.say(
    if stall.is_quiet {
      "The market is quiet. Haggle politely and then walk, and she may call you back."
    } else {
      "The market is packed. If you walk, she's unlikely to call you back."
    }
  )
  out.say("\"The {stall.name(:piece)}? ${bargain.seller.quote.price}, and that's a gift.\"")
  dear = deal.extras.filter(extra => bargain.market.character.shown_care(extra) == :great)
  if not dear.is_empty() {
    names = dear.map(extra => subject(stall, extra)).join(" or ")
    out.say("\"And don't go making eyes at {names}. It would break my heart.\"")
  }

  standing(edit out, bargain, a)
}

pub fn stall_sheet(edit out: Page, bargain: Bargain) {
  stall = bargain.market.stall
  var rows: List<List<Text>> = [["Say", "For", "Tag", "Worth to you"]]
  for feature in Feature.all {
    worth = bargain.market.buyer.values.value(feature)
    rows.push([stall.name(feature), title(stall, feature), "${stall.tag(feature)}", "${worth}"])
  }

  out.columns(rows, [:left, :left, :right, :right])
}

fn title(stall: Stall, feature: Feature) -> Str {
  match feature {
    :piece | :teapot | :second_extra | :third_extra | :fourth_extra =>
      stall.goods[Int(feature)].title
    :saturday => "delivery on Saturday"
    :tonight => "delivery tonight"
    :half => "paying half next month"
    :later => "paying it all next month"
  }
}

pub fn help(edit out: Page) {
  out.columns(
    [
      ["70", "offer $70 for the terms in A"],
      ["85 with teapot tonight", "change the terms too: with, without, carry, cash"],
      ["throw in the teapot", "ask for more at the same price"],
      ["ask about the teapot", "spend a turn to sound her out"],
      ["check 85 with teapot", "see what an offer is worth to you, for free"],
      ["b 90", "start from her suggestion B, when she makes one"],
      ["back", "put earlier terms back in A, for free"],
      ["accept, accept b, walk", "take one of her prices, or turn to go"],
      ["look, help, quit", "see the stall or this list, or stop at once"],
    ],
    [],
  )
}

// The quotes that the player can accept, and the money and time that they have left.
pub fn standing(edit out: Page, bargain: Bargain, a: Deal) {
  out.line("  A: {appraisal(bargain, a)}")
  if bargain.seller.suggestion is some(other) { out.line("  B: {appraisal(bargain, other.deal)}") }
  if bargain.market.buyer.funds is some(funds) {
    beyond = quotes_beyond_funds(bargain, a).join(" or ")
    out.line(
      funds_text(funds) + if beyond.is_empty() { "" } else { " You can't pay for {beyond}." }
    )
  }

  out.line(match bargain.turns_left {
    _ if bargain.is_last_word => "That's her last word. Accept, or walk."
    0 => "Your patience is gone. Accept, or walk."
    turns => "You have patience for {turns.with_noun("more turn", "more turns")}."
  })
}

fn quotes_beyond_funds(bargain: Bargain, a: Deal) -> List<Text> {
  var labels = List<Text>()
  if not bargain.can_afford(a) { labels.push("A") }
  if bargain.seller.suggestion is some(b) and not bargain.can_afford(b.deal) { labels.push("B") }
  labels
}

fn funds_text(funds: Funds) -> Text { "Purse ${funds.purse}, credit ${funds.credit}." }

pub fn cannot_pay(edit out: Page, bargain: Bargain, asked: Deal) {
  funds = bargain.market.buyer.funds else panic("only a day limits what can be paid")
  out.line("  {appraisal(bargain, asked)}")
  out.line("You can't pay for that. {funds_text(funds)}")
}

pub fn appraisal(bargain: Bargain, offer: Deal) -> Text {
  gain = offer.buyer_gain(bargain.market.buyer.values)
  "${offer.price} for {terms_text(bargain.market.stall, offer.terms)} (you {signed(gain)})"
}

// Uses the words that the player would type.
pub fn terms_text(stall: Stall, terms: Terms) -> Text {
  "{stall.goods_in(terms).join(" + ")}, {terms.delivery.name}, {terms.payment.name}"
}

pub fn event(edit out: Page, bargain: Bargain, a: Deal, what: Event) {
  claim if what is :countered(_) and bargain.seller.is_restless() {
    any warning(_) returned words { Page.say(prose: words) called }
  }

  match what {
    :countered(reaction) => {
      out.say(retort(reaction, bargain.turns_left))
      if bargain.seller.hunch is some(hunch) { out.say(glance(bargain.market.stall, hunch)) }
      if bargain.seller.suggestion is some(other) { out.say(pitch(bargain, other)) }
      if bargain.seller.is_restless() { out.say(warning(bargain.turns_left)) }
      standing(edit out, bargain, a)
    }
    :answered(feature) => {
      out.say(story(bargain, feature))
      standing(edit out, bargain, a)
    }
    :called_back => {
      out.say("You're three stalls away when she shouts. \"Wait! We'll split the difference.\"")
      standing(edit out, bargain, a)
    }
    :too_late => standing(edit out, bargain, a)
    :cannot_pay(asked) => cannot_pay(edit out, bargain, asked)
    :ended(ending) => out.say(farewell(bargain, ending))
  }
}

// Goes by the turn, so that she doesn't say the same thing twice running.
fn retort(reaction: Reaction, turn: Size) -> Str {
  lines: [Str; 3] = match reaction {
    :reasonable => [
      "She sucks her teeth. \"I have a cat to feed, you know.\"",
      "\"A man was here this morning who offered more. He's coming back.\"",
      "She counts something on her fingers. \"Not quite, dear.\"",
    ]
    :generous => [
      "Her eyebrows go up. \"Now we're talking. Here's what I can do.\"",
      "\"I knew you were a person of taste. You move, I move.\"",
      "She puts down her sandwich. \"Warmer.\"",
    ]
    :stubborn => [
      "\"That's the same offer in a different hat.\" She's annoyed.",
      "\"I heard you the first time.\" She's annoyed.",
      "\"If you won't move, why should I?\" She's annoyed.",
    ]
    :insulting => [
      "\"I'd get more for it as firewood!\" She's offended.",
      "She tells the next stall what you offered. They laugh. She's offended.",
      "\"Shall I wrap up my shoes for you as well?\" She's offended.",
    ]
  }

  lines[turn % 3]
}

fn glance(stall: Stall, hunch: Hunch) -> Text {
  about = subject(stall, hunch.feature)
  if hunch.is_wanted {
    "She gives you a shrewd look. She thinks you're keen on {about}."
  } else {
    "She's beginning to doubt that you care much about {about}."
  }
}

pub fn subject(stall: Stall, feature: Feature) -> Text {
  match feature.topic {
    :delivery => "delivery"
    :payment => "paying later"
    :piece | :teapot | :second_extra | :third_extra | :fourth_extra => "the {stall.name(feature)}"
  }
}

fn pitch(bargain: Bargain, other: Suggestion) -> Text {
  stall = bargain.market.stall
  is_added = other.deal.terms.includes(other.change)
  match (other.change, is_added) {
    (:saturday, true) => "\"Or my nephew could drop it round on Saturday.\""
    (:tonight, true) => "\"Or I could bring it over tonight. It's on my way.\""
    (:saturday | :tonight, false) => "\"It's the delivery that hurts. Couldn't you carry it?\""
    (:half, true) => "\"Or pay me half now, if that's easier.\""
    (:later, true) => "\"Or pay me next month. You have an honest face.\""
    (:half | :later, false) => "\"I could do better for cash, mind.\""
    (good, true) if bargain.market.character.shown_care(good) == :great =>
      "She dabs her eyes. \"Or, heaven forgive me, I could let the {stall.name(good)} go too.\""
    (good, true) => "\"Or take the {stall.name(good)} too. They belong together.\""
    (good, false) => "\"Or leave me the {stall.name(good)}, and see how the price drops.\""
  }
}

fn story(bargain: Bargain, feature: Feature) -> Text {
  character = bargain.market.character
  match (feature.topic, character.shown_care(feature)) {
    (:piece, _) => "\"I paid good money for it. Not what's on the tag, I grant you.\""
    (:delivery, :slight) => "\"Delivery? The van goes past your street anyway.\""
    (:delivery, :ordinary) => "\"It can be done, if somebody pays for the petrol.\""
    (:delivery, :great) => "\"With my back? And the van making that noise?\""
    (:payment, :slight) => "\"Money's money. I'm in no hurry for it.\""
    (:payment, :ordinary) => "\"I'd sooner have it today, but I've waited before.\""
    (:payment, :great) => "\"The rent on this stall is due at five o'clock.\""
    (_, :slight) => "\"That? I've packed it and unpacked it every Sunday for six years.\""
    (_, :ordinary) => "\"Those sell. If you don't take it, somebody will.\""
    (_, :great) => heirloom(feature, character.looks_neglected(feature))
  }
}

// Nothing here may depend on whether she's bluffing, apart from the clue.
fn heirloom(feature: Feature, looks_neglected: Bool) -> Text {
  tales: [Str; 4] = [
    "It came over the mountains with my grandmother, on her lap.",
    "It was my mother's. It's all that she left me, apart from the knees.",
    "My Albert gave me that the day we met.",
    "It's the only thing we saved from the flood.",
  ]
  clue = if looks_neglected {
    "It's thick with dust, and somebody has stood a mug on it."
  } else {
    "There isn't a speck of dust on it, and she has moved it out of the sun."
  }

  "\"{tales[Int(feature) % 4]}\" {clue}"
}

fn warning(turn: Size) -> Text {
  signs: [Str; 3] = [
    "She's looking past you for other customers.",
    "She has started wrapping things in newspaper.",
    "She's jingling the keys to her van.",
  ]
  "{signs[turn % 3]} Her patience is nearly gone."
}

fn farewell(bargain: Bargain, ending: Ending) -> Text {
  match ending {
    :struck(_) =>
      "\"You're robbing me,\" says {bargain.market.stall.merchant_name}, and shakes on it."
    :buyer_left => "You walk off into the crowd, and she lets you go."
    :merchant_left => "\"We're closed.\" She throws a sheet over the stall and goes for tea."
  }
}

pub fn mistake(stall: Stall, what: Mistake) -> Text {
  match what {
    :unknown_word(word) =>
      "She doesn't follow \"{printf.replace_control_chars(word)}\". Try look, or help."
    :bad_price => "A price is a whole number of dollars, from 0 to {deal.max_price}."
    :two_prices => "One price at a time, please."
    :relative_price => "Name the whole price, and not an amount to add or take off."
    :needs_price => "Name a price, unless you're asking for something more than she has quoted."
    :no_suggestion => "She has no suggestion B on the table."
    :no_subject => "Ask about one thing: a good, delivery or payment."
    :unclear(feature) =>
      "Do you mean \"with {stall.name(feature)}\" or \"without {stall.name(feature)}\"?"
    :contradiction(feature) => "That says two things about {subject(stall, feature)}. Pick one."
    :stray_no => "She can't tell what you're turning down. Say only what you're offering."
    :nothing_named => "Name the thing that you want to add or drop."
    :needs_time => "Say when to deliver it: saturday or tonight."
    :time_after_pay =>
      "Pay cash, half or later. If you mean delivery, say \"deliver\" before the time."
    :needs_piece => "The {stall.name(:piece)} is what you came for, so it stays in the deal."
  }
}
