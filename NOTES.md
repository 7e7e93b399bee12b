# Notes

## Rules that must always hold
1. The merchant never accepts a deal that's worse for her than walking away, and never offers one.
2. Nobody's private values change during a bargain, so the ones revealed are the ones played.
3. A deal shown as missed is at least as good for both sides, and strictly better for one. I could
   have paid for it on arriving at that stall.
4. If I'm told that we missed nothing, there really was no better deal that I could pay for.
5. No merchant sees my values, patience, purse or credit, even through gossip. They learn only from
   what I say and what I buy.
6. I'm only held to a deal that I offered or accepted, and a line that isn't understood costs nothing.
   The deal that I offered is the one that `check` would show for my line.
7. The merchant never walks out without a warning first.
8. Until the bargain ends, I can have any deal that she has quoted, at the price that she quoted,
   if I can pay for it.
9. Neither A nor B is ever dearer than she has asked for the same terms, or for more than those.
10. She never hears an offer under half the tags unless I made it on two lines running.
11. My purse and credit never go below $0, and fall by exactly the deals that I struck.
12. `back` costs neither of us any patience, and tells her nothing.
13. `accept` takes exactly the A that was last printed.
14. A line that breaks one of README.md's rules about wording costs nothing, and she never hears it.

## Other rules that a player would notice
- You're always the buyer, for one bargain in each run, or up to three with `--day`. Only a day has a
  purse and credit.
- Walking away is worth $0 to both sides, and she may accept a deal that's worth just that to her.
- After a walkout, "missed" means better than walking away: neither side loses, and at least one gains.
- Prices are whole dollars, from 0 to 1,000,000. The main piece is in every deal.
- You have patience for 6 to 9 turns, and each offer or question takes one.
- Once your patience is gone or she has called you back, an offer that meets any price she has quoted
  (at least that price, for those terms or for less) ends the bargain in the deal that you typed. Like
  `accept`, it takes no patience from either side and teaches her nothing. Any other late offer is
  turned away, with no warning and at no cost.
- A late offer that meets her price is struck at once even if it's under half the tags, unless it
  would lose you money.
- B outlasts a call-back, at its price, and she doesn't pitch it again. It goes only if the new A gives
  everything that B does, for no more money.
- `back` steps through the terms that she has quoted at this stall, as A or as B, most recently quoted
  first. Within one reply, B is the more recent. Printing A and B again, as `look`, a question or
  `back` does, isn't quoting them.
- Each set of terms comes up once, and those now in B are skipped. After the oldest, A comes round to
  where it began. With no other terms to step to, you're only told "There's nothing to go back to."
- For terms that `back` returns to, her price is the least that she has asked for those or for more,
  even if she never named it for exactly those.
- The A that you went back to stays until her next counteroffer or call-back, and stepping then starts
  afresh. So it outlasts a question, and an offer that's held back, refused or turned away.
- `back` works until the bargain ends, and in a day it includes terms that you can't pay for. For a
  move that has to be typed twice, it's a line in between, even with nothing to go back to.
- She judges offers and calls you back by her own last quote, whatever you've put in A. After a
  walkout, that quote also gives the final terms that the missed deals are near to.
- She has patience for 5 to 9 offers, and shows it when 2 or 3 are left. When it runs out she takes
  the offer in front of her or walks out. If that offer is polite, half the profit she'd ask will do.
- An offer under half of the tags, or under 70% of her own value, is an insult. It costs double
  patience, makes her greedier and teaches her nothing.
- Repeating terms for less than $3 more also costs double patience. So does repeating the terms of her
  last counteroffer without closing an eighth of the gap. An insult doesn't count as an earlier offer
  for either.
- She comes down faster when you do, and usually takes a little less than she asks.
- She expects a buyer to open at 65% of the worth and to ask for what they want. One who doesn't can
  mislead her, and that's part of the game.
- She learns from an offer before she judges it, so she can, rarely, refuse more than she'd have taken.
- Saturday never costs her more than tonight, nor `half` more than `later`.
- She makes at most one suggestion about each good, about delivery and about payment.
- At about two stalls in three she feigns attachment to one piece of junk. That raises what she asks
  for it but not what she'll take, and late on she may throw it in for nothing. It can still cost
  you in two ways. The gap that you have to close is measured to the price that she asks, bluff and
  all. And she doesn't suggest the junk early, so there's no suggested price to hold her to.
- A remark that you seem keen on something, or don't, means that her guess at it has just moved by $6
  or more. It doesn't say whether that guess is high or low.
- Asking about a good that she seems to love gives a clue (dust means a bluff), which is right four
  times in five. Her other answers are honest. Any question shows her your interest.
- She may call you back only after two offers, if none was an insult and the last covered her own
  value. She then does at 85% of quiet markets and 25% of packed ones, and splits the difference.
- An amount straight after a word that adds or drops, as in `drop 10`, is refused at no cost.
- An offer with no price has to ask for something more than the A or B that it starts from.
- `no teapot` drops the teapot, but an opening `no, teapot` only turns her down, and asks for it.
- A `no` opens an offer only if nothing but `check`, pauses, dashes and other such `no`s comes before
  it. So `offer no, 90` is refused. So is a `no` before a sign, as in `no -teapot`.
- A word that adds or drops can't be parted from its thing by a pause, as in `with, teapot`. The thing
  may have a sign, and then the sign decides, so `with -teapot` drops it and `without +teapot` asks for it.
- `without` and `no` cover a list of goods, as in `without the lamp, owl`. A price, `with`, `for`, or
  a way to deliver or to pay ends the list.
- Where a thing could be either asked for or dropped, as in `without tonight and later` or
  `80 - teapot`, you're asked which, at no cost.
- A line that says two things about one good, about delivery or about payment, as `half in cash`
  does, is refused at no cost.
- A move that would lose you money has to be typed twice running. Any line in between starts the
  count again, even one that isn't understood. The repeat may be in other words, but has to be the same
  kind of move. An offer doesn't confirm an `accept`, nor an `accept` an offer.
- So does an offer under half the tags, while you can haggle. Exactly half is played at once. If it
  would lose you money too, you get only that warning, and one repeat is enough.
- Neither an offer above her price nor an insult by her private value earns a warning for that alone.
- The end of the input counts as `quit`, and the values are still revealed.
- Up to three missed deals are shown: the best, and then the two nearest to the final terms. Each is
  priced to share its extra gain evenly.

### In a day
- Each later stall is the next by number whose merchant and main piece are both new that day. After
  the largest number comes 0. It keeps its own merchant's values and both sides' patience.
- The next stall opens as soon as a bargain ends, so it gets a row in the reckoning even if the input
  ends there. Only `quit` and the end of the input cut the day short.
- The line after a bargain ends is played at the next stall, whatever it says.
- Goods, delivery and payment keep the worth to you that they had when first shown. A good that you've
  bought is worth $0 at every later stall.
- `cash` comes out of the $250 purse, and `later` out of the $150 credit. `half` takes half from each,
  and any odd dollar from the purse. Neither makes up for the other, and either may reach $0.
- Offering, accepting or checking a deal that you can't pay for is refused ahead of every other rule
  about offers, late or not. It costs nothing, she doesn't hear it, and repeating it doesn't help. For
  a move that has to be typed twice, it's a line in between.
- A line that isn't understood names no deal, so it gets its usual answer whatever you can pay.
- She may quote, suggest or call you back at a price that you can't pay.
- Each merchant starts with what the one before ended up believing about the teapot, delivery and
  payment, deal or no deal. That includes how they go together, so news of one can move her guess at
  another. Her other guesses and her opening price start as they do alone.
- She knows every good that you've bought that day, and always guesses $0 for it. So she puts none of
  an offer's price down to it, and a question about it teaches her nothing. She still charges for it.
- A missed deal is priced at the most that you could have paid on arriving, if that's below the even
  share. It counts if it's still no worse for her. The sum left on the table and the verdict go by
  those deals too.
- With no missed deal to show, a day says "You missed nothing that you could have paid for", even when
  no better deal existed at any price.
