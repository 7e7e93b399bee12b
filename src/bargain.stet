// One bargain, from the first offer to a deal or a walkout.
import ./belief { Belief }
import ./deal { Deal, Feature }
import ./funds { can_pay }
import ./market { Buyer, Market, Patience }
import ./merchant { Merchant, Reaction, meets }

// The merchant may call back a buyer who walks, but not one who quits.
pub type Move = offer(Deal) | accept(Deal) | ask(Feature) | walk | quit

pub type Ending = struck(Deal) | buyer_left | merchant_left

pub fn Ending.deal(self) -> Deal? {
  if self is :struck(struck) { struck } else { none }
}

// What came of a move.
pub type Event =
  | countered(Reaction)
  | answered(Feature)
  | called_back
  | too_late
  | cannot_pay(Deal)
  | ended(Ending)

pub type Bargain {
  pub readonly market: Market,
  pub readonly seller: Merchant,
  pub readonly turns_left: Patience,        // the buyer's
  pub readonly is_last_word: Bool = false,  // She has called the buyer back.
  pub readonly ending: Ending? = none,
}
  // The merchant plays by the values that will be revealed, and nobody's ever change.
  claim @seller.character == @market.character
  claim every method { @market == old @market }

  claim if @is_last_word { not @seller.may_chase }
  claim every method { (old @seller).may_chase or not @seller.may_chase }

  // A price that she has quoted stays quoted.
  claim every method {
    every quote: Deal {
      if (old @seller).has_quoted(quote) { @seller.has_quoted(quote) }
    }
  }

  // No bargain ends worse for the merchant than walking away.
  claim if @ending is some(:struck(struck)) {
    struck.price >= @market.character.values.total(struck.terms)
  }

  // Nor in a deal that the buyer can't pay for.
  claim if @ending is some(:struck(struck)) { can_pay(@market.buyer.funds, struck) }

pub fn Bargain.new(market: Market, take gossip: Belief = Belief()) -> Bargain {
  claim result.market == market and result.ending is none
  claim result.turns_left == market.buyer.patience and not result.is_last_word
  claim result.seller.is_restless() == (market.character.patience <= market.character.warns_at)

  seller = Merchant(market.stall, market.character, gossip)
  Bargain { market, seller, turns_left: market.buyer.patience }
}

pub fn Bargain.can_haggle(self) -> Bool { @turns_left > 0 and not @is_last_word }

pub fn Bargain.can_afford(self, deal: Deal) -> Bool { can_pay(@market.buyer.funds, deal) }

pub fn Bargain.deal(self) -> Deal? { @ending?.deal() }

pub fn Bargain.gossip(self) -> Belief { @seller.gossip(@deal()) }

pub fn Bargain.play(edit self, move: Move) -> Event {
  require @ending is none
  proved require if move is :accept(quote) { @seller.is_bound_to(quote) }
  claim if result is :ended(ending) { @ending == ending } else { @ending is none }

  // The buyer is only held to a deal that they offered or accepted.
  claim if @ending is some(:struck(struck)) { move == :offer(struck) or move == :accept(struck) }

  // A deal that the buyer can't pay for is refused whatever else is true, and changes nothing.
  claim if move is :offer(asked) | :accept(asked) and not @can_afford(asked) {
    result == :cannot_pay(asked) and identical(self, old self)
  } else {
    result is not :cannot_pay(_)
  }

  // However late it comes, any other offer that meets her price for those terms, or for more than
  // those, ends the bargain in that deal.
  claim if move is :offer(offer) and @can_afford(offer) {
    every quote: Deal {
      if (old @seller).has_quoted(quote) and meets(offer, quote) { @ending == :struck(offer) }
    }
  }

  // An offer or a question takes one turn. Once it's too late for them, they change nothing, except
  // that an offer which meets her price ends the bargain.
  spec may_haggle = old @turns_left > 0 and not old @is_last_word
  claim if move is :offer(_) | :ask(_) and result is not :cannot_pay(_) {
    if may_haggle {
      @turns_left == old @turns_left - 1
    } else if move is :offer(offer) and @ending == :struck(offer) {
      identical(self, Bargain { ..old self, ending: @ending })
        and any quote: Deal { (old @seller).has_quoted(quote) and meets(offer, quote) }
    } else {
      result == :too_late and identical(self, old self)
    }
  }

  // It's never too late to accept or to leave, and she only calls the buyer back once.
  claim @is_last_word == (old @is_last_word or result == :called_back)
  claim if result == :called_back { move == :walk and not old @is_last_word }
  claim if move == :walk { result == :called_back or @ending == :buyer_left }
  claim if move is :accept(quote) and @can_afford(quote) { @ending == :struck(quote) }
  claim if move == :quit { @ending == :buyer_left }

  // A call-back leaves B as it was, unless the new A gives all that B does for no more money.
  claim if result == :called_back {
    if (old @seller).suggestion is some(b) and not meets(b.deal, @seller.quote) {
      @seller.suggestion == b
    } else {
      @seller.suggestion is none
    }
  }

  // Only a counteroffer or a call-back changes any of her prices.
  claim if result is not :countered(_) | :called_back {
    every asked: Deal {
      if (old @seller).is_asking(asked) { @seller.is_asking(asked) }
    }
  }

  // She never calls back a buyer who has insulted her.
  claim if result == :countered(:insulting) { not @seller.may_chase }
  claim if result == :called_back { (old @seller).may_chase }

  // She only walks out once she's restless, and only grows restless with a counteroffer, which is
  // where the warning is printed.
  claim if @ending == :merchant_left { (old @seller).is_restless() }
  claim if result is not :countered(_) | :ended(_) {
    @seller.is_restless() == (old @seller).is_restless()
  }

  match move {
    :offer(asked) | :accept(asked) if not @can_afford(asked) => :cannot_pay(asked)
    :offer(offer) => @make_offer(offer)
    :accept(quote) => @end(:struck(quote))
    :ask(feature) => @ask(feature)
    :walk => @walk()
    :quit => @end(:buyer_left)
  }
}

fn Bargain.make_offer(edit self, offer: Deal) -> Event {
  proved require @can_afford(offer)

  if not @can_haggle() {
    return if @seller.is_bound_to(offer) { @end(:struck(offer)) } else { :too_late }
  }

  @turns_left -= 1
  match @seller.answer(offer) {
    :accepts => @end(:struck(offer))
    :walks_out => @end(:merchant_left)
    :counters(reaction) => :countered(reaction)
  }
}

fn Bargain.ask(edit self, feature: Feature) -> Event {
  if not @can_haggle() { return :too_late }
  @turns_left -= 1
  @seller.hear_question(feature)
  :answered(feature)
}

fn Bargain.walk(edit self) -> Event {
  if not @seller.chase() { return @end(:buyer_left) }
  @is_last_word = true
  :called_back
}

fn Bargain.end(edit self, ending: Ending) -> Event {
  proved require if ending is :struck(struck) {
    struck.price >= @market.character.values.total(struck.terms) and @can_afford(struck)
  }

  @ending = ending
  :ended(ending)
}

// Nothing calls this. It proves that two buyers who make the same move are treated alike, whatever
// their values, their funds and the turns that they have left, if both or neither can make it.
// The next merchant is told the same about them too.
pub fn keeps_secrets(edit one: Bargain, edit other: Bargain, move: Move) -> ProofOnly<Bool> {
  proved require one.ending is none and other.ending is none
  proved require identical(one.seller, other.seller) and one.can_haggle() == other.can_haggle()
  proved require if move is :accept(quote) { one.seller.is_bound_to(quote) }
  proved require if move is :offer(asked) | :accept(asked) {
    one.can_afford(asked) == other.can_afford(asked)
  }

  claim result

  is_same_event = one.play(move) == other.play(move)
  (told, also_told) = (one.gossip(), other.gossip())
  spec is_same_gossip = identical(told, also_told)
  proof_only(is_same_event and identical(one.seller, other.seller) and is_same_gossip)
}

// Nothing calls this either. It proves that she starts out the same with any two buyers.
pub fn opens_alike(market: Market, buyer: Buyer, gossip: Belief) -> ProofOnly<Bool> {
  claim result

  one = Bargain(market, gossip)
  other = Bargain(Market { ..market, buyer }, gossip)
  proof_only(identical(one.seller, other.seller))
}
