// Turns each line that the player types into the lines that answer it.
import ./bargain { Bargain, Move }
import ./belief { Belief }
import ./command
import ./deal { Deal }
import ./debrief
import ./market { Market }
import ./merchant { Merchant, meets }
import ./narration
import ./page { Page }

pub type Game {
  pub readonly bargain: Bargain,
  pub readonly has_quit: Bool = false,
  a: Deal,  // What's shown as A. It's kept out of the bargain, so that she can't see it.
  doubted: Move? = none,  // The last line's move, if it was held back with a warning.
}
  claim every method { @bargain.market == old @bargain.market }

  // A is always at her price, so it's never worse for her than walking away.
  claim @bargain.seller.is_asking(@a)
  claim @a.price >= @bargain.market.character.values.total(@a.terms)

// Why a move has to be typed twice.
table Doubt | warning: Str {
  loss      | "That's worse for you than walking away."
  very_low  | "That's the whole price, and under half the tags."
}

pub fn Game.new(market: Market, take gossip: Belief = Belief()) -> Game {
  claim result.bargain.market == market and result.doubted is none and not result.is_over()

  bargain = Bargain(market, gossip)
  Game { a: bargain.seller.quote, bargain }
}

pub fn Game.is_over(self) -> Bool { @bargain.ending is not none }

pub fn Game.opening(self, is_first: Bool = true) -> Text {
  claim last narration.standing(_, _, printed) returned _ and printed == @a

  var out = Page()
  narration.opening(edit out, @bargain, @a, is_first)
  out.text
}

pub fn Game.respond(edit self, line: Str) -> Text {
  require not @is_over()
  spec was = old @bargain
  spec a = old @a
  spec b = was.seller.suggestion?.deal
  spec said = command.parse(line, was.market.stall, a, b) catch _ { :look }

  // Only a move changes the bargain, so `back` and a line that isn't understood cost nothing, and
  // tell her nothing.
  claim if said is not :play(_) { identical(@bargain, was) }

  // The A that the next line starts from is the one that was last printed.
  claim every narration.standing(_, _, printed) returned _ { printed == @a }
  claim @a == a or narration.standing called

  // Apart from `back`, only a counteroffer or a call-back changes it.
  claim if (any Bargain.play(_, _) returned event { event is :countered(_) | :called_back }) {
    @a == @bargain.seller.quote
  } else {
    @a == a or said == :back
  }

  // A deal is the one that the line offered, or the A or B that it accepted.
  claim if @bargain.ending is some(:struck(struck)) {
    said == :play(:offer(struck))
      or (said == :play(:accept(struck)) and (struck == a or struck == b))
  }

  // One that loses the player money was asked for by the line before this one too.
  claim if @doubted is some(move) { said == :play(move) and identical(@bargain, was) }
  claim if @bargain.ending is some(:struck(struck))
      and struck.price > was.market.buyer.values.total(struck.terms) {
    old @doubted is some(move) and said == :play(move)
  }

  // So was any offer under half the tags that she hears.
  claim before Merchant.answer(_, heard) {
    said == :play(:offer(heard))
      and (heard.price * 2 >= was.market.stall.tags(heard.terms) or old @doubted == :offer(heard))
  }

  // Only such a move is held back, and only the first time.
  claim if @doubted is some(move) {
    old @doubted != move
      and move is :offer(asked) | :accept(asked)
      and (asked.price > was.market.buyer.values.total(asked.terms)
        or (move is :offer(_)
          and was.can_haggle()
          and asked.price * 2 < was.market.stall.tags(asked.terms)))
  }

  // A late offer that she would turn away gets no warning.
  claim if @doubted is some(:offer(offer)) { was.can_haggle() or was.seller.is_bound_to(offer) }

  // Nor does a deal that the player can't pay for, and she never hears of it.
  claim if @doubted is some(:offer(asked) | :accept(asked)) { was.can_afford(asked) }
  claim before Merchant.answer(_, heard) { was.can_afford(heard) }

  // Any other move is played once, as it was read, so the claims of `Bargain.play` hold of lines.
  claim before Bargain.play(bargain, move) { identical(bargain, was) and said == :play(move) }
  claim Bargain.play.calls.size == if said is :play(_) and @doubted is none { 1 } else { 0 }
  claim every Bargain.play(bargain, _) returned _ { identical(bargain, @bargain) }

  // So nothing else stands in the way of accepting.
  claim if said is :play(:accept(quote))
      and was.can_afford(quote)
      and (quote.price <= was.market.buyer.values.total(quote.terms)
        or old @doubted == :accept(quote)) {
    @bargain.ending == :struck(quote)
  }

  // Or of having any deal that she has quoted, by offering it.
  claim if said is :play(:offer(offer)) and was.can_afford(offer) and @doubted is none {
    every quote: Deal {
      if was.seller.has_quoted(quote) and meets(offer, quote) { @bargain.ending == :struck(offer) }
    }
  }

  var out = Page()
  doubted = @doubted.take()
  stall = @bargain.market.stall
  suggestion = @bargain.seller.suggestion?.deal
  order = command.parse(line, stall, @a, suggestion) catch mistake {
    out.say(narration.mistake(stall, mistake))
    return out.text
  }

  match order {
    :help => narration.help(edit out)
    :look => {
      narration.stall_sheet(edit out, @bargain)
      out.line()
      narration.standing(edit out, @bargain, @a)
    }
    :back => @go_back(edit out)
    :check(offer) if not @bargain.can_afford(offer) =>
      narration.cannot_pay(edit out, @bargain, offer)
    :check(offer) => out.line("  {narration.appraisal(@bargain, offer)}")
    :play(move) => {
      if doubted != move and @doubt_about(move) is some((offer, doubt)) {
        @doubted = move
        out.line("  {narration.appraisal(@bargain, offer)}")
        out.say("{doubt.warning} Say it again if you mean it.")
      } else {
        @play(edit out, move)
      }
    }
  }

  out.text
}

// Ends the bargain when there's no more input.
pub fn Game.abandon(edit self) -> Text {
  require not @is_over()
  claim @bargain.ending == :buyer_left and @has_quit
  claim Merchant.answer never called

  var out = Page()
  @play(edit out, :quit)
  out.text
}

fn Game.go_back(edit self, edit out: Page) {
  if @bargain.seller.quote_before(@a.terms) is some(earlier) {
    @a = earlier
    narration.standing(edit out, @bargain, @a)
  } else {
    out.line("There's nothing to go back to.")
  }
}

fn Game.doubt_about(self, move: Move) -> (Deal, Doubt)? {
  proposed = match move {
    :offer(offer) if @bargain.can_haggle() or @bargain.seller.is_bound_to(offer) => offer
    :accept(quote) => quote
    :offer(_) | :ask(_) | :walk | :quit => return none
  }

  if not @bargain.can_afford(proposed) { return none }
  if proposed.buyer_gain(@bargain.market.buyer.values) < 0 { return (proposed, :loss) }

  // Taking one of her prices can't insult her, however low it is.
  if move is :accept(_) or not @bargain.can_haggle() { return none }
  if @bargain.market.stall.is_under_half_tags(proposed) { (proposed, :very_low) } else { none }
}

fn Game.play(edit self, edit out: Page, move: Move) {
  proved require if move is :accept(quote) { @bargain.seller.is_bound_to(quote) }

  // The player is told what came of the move, which includes any warning.
  claim after Bargain.play(played, _) returned happened {
    any narration.event(_, told, _, what) returned _ {
      identical(told, played) and what == happened
    }
  }

  @has_quit = move == :quit
  event = @bargain.play(move)
  if event is :countered(_) | :called_back { @a = @bargain.seller.quote }
  narration.event(edit out, @bargain, @a, event)
  if event is :ended(ending) { debrief.tell(edit out, @bargain, ending) }
}
