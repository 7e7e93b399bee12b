// What's revealed once the bargain is over: both sides' values, and the bargains that they missed.
import ./bargain { Bargain, Ending }
import ./deal { Deal, Feature, Gains, Stakes }
import ./missed
import ./narration { terms_text }
import ./page { Page, signed }

pub fn tell(edit out: Page, bargain: Bargain, ending: Ending) {
  proved require bargain.ending == ending

  // The missed deals are picked by the values and funds that were played, against the way it really
  // ended.
  claim missed.worth_showing called
  claim before missed.worth_showing(stakes, outcome, _, funds) {
    stakes.buyer == bargain.market.buyer.values
      and stakes.merchant == bargain.market.character.values
      and funds == bargain.market.buyer.funds
      and if ending is :struck(struck) { outcome == struck } else { outcome is none }
  }

  out.line()
  out.line("CARDS ON THE TABLE")
  out.line()
  values(edit out, bargain)
  out.line()
  attachments(edit out, bargain)
  out.say(
    "Patience left: you {bargain.turns_left} of {bargain.market.buyer.patience}, "
      + "{bargain.market.stall.merchant_name} {bargain.seller.patience} of "
      + "{bargain.market.character.patience}."
  )
  out.line()
  outcomes(edit out, bargain, ending.deal())
}

fn values(edit out: Page, bargain: Bargain) {
  stakes = bargain.market.stakes()
  var rows: List<List<Text>> = [["", "To you", "To her", "To share", "Her guess at yours"]]
  for feature in Feature.all {
    yours = stakes.buyer.value(feature)
    hers = stakes.merchant.value(feature)
    guess = bargain.seller.guess.value(feature)
    name = bargain.market.stall.name(feature)
    rows.push([name, "${yours}", "${hers}", signed(yours - hers), "${guess}"])
  }

  out.columns(rows, [:left, :right, :right, :right, :right])
}

fn attachments(edit out: Page, bargain: Bargain) {
  character = bargain.market.character
  for extra in deal.extras {
    name = bargain.market.stall.name(extra)
    if character.feigned == extra {
      out.say("She was bluffing about the {name}. She found it in a ditch.")
    } else if character.shown_care(extra) == :great {
      out.say("She really did love the {name}.")
    }
  }
}

fn missed_deals(bargain: Bargain, outcome: Deal?) -> List<Deal> {
  near = (outcome else bargain.seller.quote).terms
  missed.worth_showing(bargain.market.stakes(), outcome, near, bargain.market.buyer.funds)
}

// How an outcome compares with the best deal that was missed, or with itself if none was.
data Score { gains: Gains, best: Gains }

fn Score.new(stakes: Stakes, outcome: Deal?, better: [Deal]) -> Score {
  Score { gains: stakes.gains(outcome), best: stakes.gains(better.first() else outcome) }
}

fn Score.shortfall(self) -> Int { @best.joint() - @gains.joint() }

pub fn left_on_table(bargain: Bargain) -> Int {
  outcome = bargain.deal()
  Score(bargain.market.stakes(), outcome, missed_deals(bargain, outcome)).shortfall()
}

fn outcomes(edit out: Page, bargain: Bargain, outcome: Deal?) {
  better = missed_deals(bargain, outcome)
  var rows: List<List<Text>> = [["", "You", "Her"], row(bargain, "Result", outcome)]
  for other in better { rows.push(row(bargain, "Missed", other)) }
  out.columns(rows, [:left, :right, :right])
  out.line()

  score = Score(bargain.market.stakes(), outcome, better)
  if not better.is_empty() {
    out.say("Between you, you left ${score.shortfall()} on the table.")
  } else if bargain.market.buyer.funds is not none {
    out.say("You missed nothing that you could have paid for.")
  } else {
    out.say("You missed nothing: no other deal helps one of you without hurting the other.")
  }

  if outcome is not none { out.say(verdict(score.gains, score.best)) }
}

fn row(bargain: Bargain, label: Str, outcome: Deal?) -> List<Text> {
  gains = bargain.market.stakes().gains(outcome)
  what = match outcome {
    some(struck) => "${struck.price} for {terms_text(bargain.market.stall, struck.terms)}"
    none => "no deal"
  }

  [label, signed(gains.buyer), signed(gains.merchant), what]
}

// Judges the player by their share of all that the best deal had in it.
fn verdict(gains: Gains, best: Gains) -> Text {
  if gains.buyer < 0 {
    return "You'd have done better to walk away. She'll name a cat after you."
  }

  if gains.buyer == 0 { return "You broke even, which you could have done at home." }

  percent = gains.buyer * 100 / best.joint()
  remark = match percent {
    0..=19 => "She saw you coming."
    20..=39 => "A respectable tourist."
    40..=54 => "A regular. She'll nod to you next time."
    55..=69 => "A shark. The other stalls have been warned."
    else => "She wonders if you'd like a job."
  }

  "You took {percent}% of the ${best.joint()} that there was to gain. {remark}"
}
