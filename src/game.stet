// Turns each line that the player types into the lines that answer it.
import ./bargain { Bargain, Move }
import ./command
import ./deal { Deal }
import ./debrief
import ./market { Market }
import ./narration
import ./page { Page }

pub type Game {
  pub readonly bargain: Bargain,
  doubted: Move? = none,  // A move that would lose the player money, which they've been warned of.
}
  claim every method { @bargain.market == old @bargain.market }

pub fn Game.new(market: Market) -> Game {
  claim result.bargain.market == market

  Game { bargain: Bargain(market) }
}

pub fn Game.is_over(self) -> Bool { @bargain.ending is not none }

pub fn Game.opening(self) -> Text {
  var out = Page()
  narration.opening(edit out, @bargain)
  out.text
}

pub fn Game.respond(edit self, line: Str) -> Text {
  require not @is_over()

  var out = Page()
  doubted = @doubted.take()
  stall = @bargain.market.stall
  suggestion = @bargain.seller.suggestion?.deal
  order = command.parse(line, stall, @bargain.seller.quote, suggestion) catch mistake {
    out.say(narration.mistake(stall, mistake))
    return out.text
  }

  match order {
    :help => narration.help(edit out)
    :look => {
      narration.stall_sheet(edit out, @bargain)
      out.line()
      narration.standing(edit out, @bargain)
    }
    :check(offer) => out.line("  {narration.appraisal(@bargain, offer)}")
    :play(move) => {
      if doubted != move and @losing_deal(move) is some(offer) {
        @doubted = move
        out.line("  {narration.appraisal(@bargain, offer)}")
        out.say("That's worse for you than walking away. Say it again if you mean it.")
      } else {
        @play(edit out, move)
      }
    }
  }

  out.text
}

// Ends the bargain when there's no more input.
pub fn Game.abandon(edit self) -> Text {
  require not @is_over()

  var out = Page()
  @play(edit out, :quit)
  out.text
}

fn Game.losing_deal(self, move: Move) -> Deal? {
  proposed = match move {
    :offer(offer) if @bargain.can_haggle() => offer
    :accept(quote) => quote
    :offer(_) | :ask(_) | :walk | :quit => return none
  }

  if proposed.buyer_gain(@bargain.market.buyer.values) < 0 { proposed } else { none }
}

fn Game.play(edit self, edit out: Page, move: Move) {
  // allow(slow-guard): it checks the few prices that she has quoted, once for each move.
  event = @bargain.play(move)
  narration.event(edit out, @bargain, event)
  if event is :ended(ending) { debrief.tell(edit out, @bargain, ending) }
}
