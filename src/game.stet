// Turns each line that the player types into the lines that answer it.
import ./bargain { Bargain, Move }
import ./belief { Belief }
import ./command { Command }
import ./deal { Deal }
import ./debrief
import ./market { Market }
import ./merchant { Merchant, meets }
import ./narration
import ./page { Page }

pub type Game {
  pub readonly bargain: Bargain,
  pub readonly has_quit: Bool = false,
  a: Deal,             // What's shown as A. It's kept out of the bargain, so that she can't see it.
  held: Move? = none,  // The move that the latest line made, if it's waiting to be said again.
}
  claim every method { @bargain.market == old @bargain.market }

  // A is always at her price, so it's never worse for her than walking away.
  claim @bargain.seller.is_asking(@a)
  claim @a.price >= @bargain.market.character.values.total(@a.terms)

// Why a move has to be typed twice.
table Doubt | warning: Str {
  loss      | "That's worse for you than walking away."
  very_low  | "That's the whole price, and under half the tags."
}

pub fn Game.new(market: Market, take gossip: Belief = Belief()) -> Game {
  claim result.bargain.market == market and result.held is none and not result.is_over()

  bargain = Bargain(market, gossip)
  Game { a: bargain.seller.quote, bargain }
}

pub fn Game.is_over(self) -> Bool { @bargain.ending is not none }

pub fn Game.opening(self, is_first: Bool = true) -> Text {
  claim last narration.standing(_, _, printed) returned _ and printed == @a

  var out = Page()
  narration.opening(edit out, @bargain, @a, is_first)
  out.text
}

pub fn Game.respond(edit self, line: Str) -> Text {
  require not @is_over()
  spec was = old self
  spec said = command.parse(line, was.bargain.market.stall, was.a, was.b()) catch _ { :look }

  // These rules are spelled out at the end of the file.
  claim @held == was.move_to_hold(said)
  claim if @bargain.ending is some(:struck(struck)) { was.may_strike(said, struck) }
  claim if was.deal_owed(said) is some(owed) { @bargain.ending == :struck(owed) }
  claim before Merchant.answer(_, heard) { was.may_hear(said, heard) }

  // A move that isn't held back is played once, as it was read, so the claims of `Bargain.play`
  // hold of lines. Any other line costs nothing, and tells her nothing.
  spec is_played = said is :play(_) and was.move_to_hold(said) is none
  claim Bargain.play.calls.size == if is_played { 1 } else { 0 }
  claim before Bargain.play(given, move) { identical(given, was.bargain) and said == :play(move) }
  claim every Bargain.play(played, _) returned _ { identical(played, @bargain) }
  claim is_played or identical(@bargain, was.bargain)

  // A is the one last printed. Only `back`, a counteroffer or a call-back changes it.
  claim every narration.standing(_, _, printed) returned _ { printed == @a }
  claim @a == was.a or narration.standing called
  claim if (any Bargain.play(_, _) returned event { event is :countered(_) | :called_back }) {
    @a == @bargain.seller.quote
  } else {
    @a == was.a or said == :back
  }

  var out = Page()
  held_by_last_line = @held.take()  // Any line in between starts the count again.
  stall = @bargain.market.stall
  order = command.parse(line, stall, @a, @b()) catch mistake {
    out.say(narration.mistake(stall, mistake))
    return out.text
  }

  match order {
    :help => narration.help(edit out)
    :look => {
      narration.stall_sheet(edit out, @bargain)
      out.line()
      narration.standing(edit out, @bargain, @a)
    }
    :back => @go_back(edit out)
    :check(offer) if not @bargain.can_afford(offer) =>
      narration.cannot_pay(edit out, @bargain, offer)
    :check(offer) => out.line("  {narration.appraisal(@bargain, offer)}")
    :play(move) if move != held_by_last_line and @doubt_about(move) is some((offer, doubt)) => {
      @held = move
      out.line("  {narration.appraisal(@bargain, offer)}")
      out.say("{doubt.warning} Say it again if you mean it.")
    }
    :play(move) => @play(edit out, move)
  }

  out.text
}

// Ends the bargain when there's no more input.
pub fn Game.abandon(edit self) -> Text {
  require not @is_over()
  claim @bargain.ending == :buyer_left and @has_quit
  claim Merchant.answer never called

  var out = Page()
  @play(edit out, :quit)
  out.text
}

fn Game.b(self) -> Deal? { @bargain.seller.suggestion?.deal }

fn Game.go_back(edit self, edit out: Page) {
  if @bargain.seller.quote_before(@a.terms) is some(earlier) {
    @a = earlier
    narration.standing(edit out, @bargain, @a)
  } else {
    out.line("There's nothing to go back to.")
  }
}

fn Game.doubt_about(self, move: Move) -> (Deal, Doubt)? {
  proposed = match move {
    :offer(offer) if @bargain.can_haggle() or @bargain.seller.is_bound_to(offer) => offer
    :accept(quote) => quote
    :offer(_) | :ask(_) | :walk | :quit => return none
  }

  if not @bargain.can_afford(proposed) { return none }
  if proposed.buyer_gain(@bargain.market.buyer.values) < 0 { return (proposed, :loss) }

  // Taking one of her prices can't insult her, however low it is.
  if move is :accept(_) or not @bargain.can_haggle() { return none }
  if @bargain.market.stall.is_under_half_tags(proposed) { (proposed, :very_low) } else { none }
}

fn Game.play(edit self, edit out: Page, move: Move) {
  proved require if move is :accept(quote) { @bargain.seller.is_bound_to(quote) }

  // The player is told what came of the move, which includes any warning.
  claim after Bargain.play(played, _) returned happened {
    any narration.event(_, told, _, what) returned _ {
      identical(told, played) and what == happened
    }
  }

  @has_quit = move == :quit
  event = @bargain.play(move)
  if event is :countered(_) | :called_back { @a = @bargain.seller.quote }
  narration.event(edit out, @bargain, @a, event)
  if event is :ended(ending) { debrief.tell(edit out, @bargain, ending) }
}

// The rest is for the claims of `Game.respond`. `self` is the game as it was before the line, and
// the sums are done afresh, so that they can't share a slip with `doubt_about`.

spec fn Game.is_loss(self, asked: Deal) -> Bool {
  asked.price > @bargain.market.buyer.values.total(asked.terms)
}

spec fn Game.is_very_low(self, asked: Deal) -> Bool {
  asked.price * 2 < @bargain.market.stall.tags(asked.terms)
}

// The whole rule for holding a move back. A deal that can't be paid for gets no warning, and nor
// does a late offer that she would turn away.
spec fn Game.move_to_hold(self, said: Command) -> Move? {
  :play(move) = said else return none
  needs_repeating = match move {
    :offer(asked) | :accept(asked) if not @bargain.can_afford(asked) => false
    :offer(asked) if @bargain.can_haggle() => @is_loss(asked) or @is_very_low(asked)
    :offer(asked) => @is_loss(asked) and @bargain.seller.is_bound_to(asked)
    :accept(asked) => @is_loss(asked)
    :ask(_) | :walk | :quit => false
  }

  if needs_repeating and @held != move { move } else { none }
}

spec fn Game.is_repeat(self, said: Command) -> Bool { @held is some(move) and said == :play(move) }

// A deal is the one that the line offered, or the A or B that it accepted. One that loses the
// player money was asked for by the line before too.
spec fn Game.may_strike(self, said: Command, struck: Deal) -> Bool {
  is_shown = struck == @a or struck == @b()
  (said == :play(:offer(struck)) or (said == :play(:accept(struck)) and is_shown))
    and (not @is_loss(struck) or @is_repeat(said))
}

// She only hears the offer that was typed, if the player can pay it. One that's under half the tags
// was made by the line before too.
spec fn Game.may_hear(self, said: Command, heard: Deal) -> Bool {
  said == :play(:offer(heard))
    and @bargain.can_afford(heard)
    and (not @is_very_low(heard) or @is_repeat(said))
}

// A player who can pay gets the A or B that they accept, and any deal that she has quoted by
// offering it. Only having to say it twice can stand in the way.
spec fn Game.deal_owed(self, said: Command) -> Deal? {
  :play(:offer(asked) | :accept(asked)) = said else return none
  is_her_price = said is :play(:accept(_))
    or any quote: Deal { @bargain.seller.has_quoted(quote) and meets(asked, quote) }
  if is_her_price and @bargain.can_afford(asked) and @move_to_hold(said) is none {
    asked
  } else {
    none
  }
}
