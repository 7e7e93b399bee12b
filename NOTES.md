# Notes

## Open questions about the spec
- **What is walking away worth?** Taken as $0 to both sides: the merchant keeps her goods, and you
  keep your money. She may accept a deal that's exactly as good for her as walking away.
- **What does "missed" mean after a walkout?** Taken as better than walking away: neither side
  loses by it, and at least one gains.
- **Which side are you?** Always the buyer, for one bargain in each run.

## Rules that must always hold
1. The merchant never accepts a deal that's worse for her than walking away, and never offers one.
2. Nobody's private values change during a bargain, so the ones revealed are the ones played.
3. A deal shown as missed is at least as good for both sides, and strictly better for one.
4. If I'm told that we missed nothing, there really was no better deal.
5. The merchant can't see my values or my patience. She learns only from what I say.
6. I'm only held to a deal that I offered or accepted, and a line that isn't understood costs nothing.
7. The merchant never walks out without a warning first.
