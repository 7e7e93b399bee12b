# Notes

## Rules that must always hold
1. The merchant never accepts a deal that's worse for her than walking away, and never offers one.
2. Nobody's private values change during a bargain, so the ones revealed are the ones played.
3. A deal shown as missed is at least as good for both sides, and strictly better for one, and I could
   have paid for it on arriving at that stall. I'm only told that we missed nothing if there was no
   such deal.
4. No merchant sees my values, patience, purse or credit, even through gossip. They learn only from
   what I say and what I buy.
5. I'm only held to a deal that I offered or accepted. The one that I offered is the one that `check`
   would show for my line, and `accept` takes exactly the A that was last printed.
6. `back` costs neither of us anything, and she never hears it. The same goes for a line that isn't
   understood, and for one that breaks a rule about wording in README.md.
7. The merchant never walks out without a warning first.
8. Until the bargain ends, I can have any deal that she has quoted, at the price that she quoted,
   if I can pay for it.
9. Neither A nor B is ever dearer than she has asked for the same terms, or for more than those.
10. She never hears an offer under half the tags unless I made it on two lines running.
11. My purse and credit never go below $0, and fall by exactly the deals that I struck.

## Other rules, which SPEC.md and README.md don't give

### Offers
- Prices are whole dollars, from 0 to 1,000,000. The main piece is in every deal.
- An offer with no price has to ask for something more than the A or B that it starts from.
- An amount straight after a word that adds or drops, as in `drop 10`, is refused.
- A `no` opens an offer only if nothing but `check`, pauses, dashes and other such `no`s comes before
  it, so `offer no, 90` is refused. An opening `no, teapot` only turns her down, and asks for the teapot.
- A thing's sign decides, so `with -teapot` drops it and `without +teapot` asks for it. A `no` before a
  sign, as in `no -teapot`, is refused.
- `without` and `no` cover a list of goods, as in `without the lamp, owl`. A price, `with`, `for`, or
  a way to deliver or to pay ends the list.
- Where a thing could be either asked for or dropped, as in `without tonight and later` or
  `80 - teapot`, you're asked which.
- A line that says two things about one good, about delivery or about payment, as `half in cash`
  does, is refused.
- An offer that's under half the tags and would lose you money too gets only the warning about the loss.

### Going back
- Within one reply, B counts as quoted after A. Printing them again, as `look`, a question or `back`
  does, isn't quoting them.
- Each set of terms comes up once in a round, even one that you can't pay for. With no other terms to
  step to, you're only told "There's nothing to go back to."
- Stepping starts afresh at her next counteroffer or call-back.
- She judges offers and calls you back by her own last quote, whatever you've put in A.

### The merchant
- She has patience for 5 to 9 offers, and shows it when 2 or 3 are left. When it runs out she takes
  the offer in front of her or walks out. If that offer is polite, half the profit she'd ask will do.
- An offer under half of the tags, or under 70% of her own value, is an insult. It costs double
  patience, makes her greedier and teaches her nothing.
- Repeating terms for less than $3 more also costs double patience. So does repeating the terms of her
  last counteroffer without closing an eighth of the gap. An insult doesn't count as an earlier offer
  for either.
- She comes down faster when you do, and usually takes a little less than she asks.
- She expects a buyer to open at 65% of the worth and to ask for what they want. One who doesn't can
  mislead her, and that's part of the game.
- She learns from an offer before she judges it, so she can, rarely, refuse more than she'd have taken.
- Saturday never costs her more than tonight, nor `half` more than `later`.
- At about two stalls in three she feigns attachment to one piece of junk. That raises what she asks
  for it but not what she'll take, and late on she may throw it in for nothing. It can still cost
  you in two ways. The gap that you have to close is measured to the price that she asks, bluff and
  all. And she doesn't suggest the junk early, so there's no suggested price to hold her to.
- A remark that you seem keen on something, or don't, means that her guess at it has just moved by $6
  or more. It doesn't say whether that guess is high or low.
- Asking about a good that she seems to love gives a clue (dust means a bluff), which is right four
  times in five. Her other answers are honest. Any question shows her your interest.
- She may call you back only after two offers, if the last covered her own value. She then does at 85%
  of quiet markets and 25% of packed ones. She splits the difference, and doesn't pitch B again.

### The end of a bargain
- Walking away is worth $0 to both sides. She may accept a deal that's worth just that to her, and after
  a walkout a missed deal is one that beats it.
- The end of the input counts as `quit`, and the values are still revealed.
- Up to three missed deals are shown: the best, and then the two nearest to the final terms. After a
  walkout, those are the terms of her own last quote. Each is priced to share its extra gain evenly.

### In a day
- Later stalls are taken in order of number, and after the largest comes 0. Each keeps its own
  merchant's values and both sides' patience.
- The next stall opens as soon as a bargain ends, so it gets a row in the reckoning even if the input
  ends there. Only `quit` and the end of the input cut the day short.
- Once a line is understood, a deal that you can't pay for is refused ahead of every other rule about
  offers, late or not.
- Gossip is passed on deal or no deal, and includes how the teapot, delivery and payment go together, so
  news of one can move her guess at another. It doesn't touch her other guesses or her opening price.
- She always guesses $0 for a good that you've bought that day. So she puts none of an offer's price
  down to it, and a question about it teaches her nothing. She still charges for it.
- A missed deal is priced at the most that you could have paid on arriving, if that's below the even
  share. It counts if it's still no worse for her. The sum left on the table and the verdict go by
  those deals too. With none to show, you're always told "You missed nothing that you could have
  paid for."
