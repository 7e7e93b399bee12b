# Reviews

## 2027-01-08, at 26384b3

### What was tried
- 30,000 random games and days (400,000 lines, 56,000 steps of `back`) through the built program, from
  small, random and the largest stall numbers. A separate judge read only the screen. It checked her
  gain, both sides' values, the missed deals against all 144 sets of terms, the order and prices of
  `back`, warnings, call-backs, late offers, the purse and credit at their limits, and the reckoning.
  It found nothing wrong.
- About 75 odd or conversational lines, which found the bugs below.
- Control characters, a 100 MB line, bad options, a folder as input, and a day piped into itself. All fine.

### Bugs, worst first
Each is a line that's misread and at once becomes a binding deal. README.md says that a line is "read as
meant, or else refused", and rule 6 in NOTES.md that I'm only held to a deal that I offered or accepted.

1. **Turning B down makes an offer for B's terms.**

       printf '75 later\n85\nno b, 150\n' | tmp/main --seed 23

   A is $159 for the desk, paid `later`, and B is $120 for it in cash.
   - Right: $150 for A's terms, which she takes (you +$49), or a refusal at no cost, as `not b, 150` gets.
   - Got: a deal at `$150 for desk, carry, cash` (you +$15), with no warning. Those are the terms just
     turned down, at $30 more than she asked for them. With `--day` it comes out of the purse, and not
     the credit.
   - `no b 150`, `150 without b`, `b? no, 150` and even `no b, a 150` do the same.

2. **A thing that's named and then refused is asked for.**

       printf '75 later\n85\ncash? no, 150\n' | tmp/main --seed 23

   She has just said "I could do better for cash, mind."
   - Right: $150 paid `later`, or a refusal at no cost, as `no cash, 150` gets.
   - Got: the same deal at `$150 for desk, carry, cash`.
   - Likewise at stall 1, after `75 with portrait tonight`, `tonight? no, 130` buys delivery tonight.

3. **Offering to pay on Saturday changes the delivery.**

       printf '75 with portrait tonight\n130 pay saturday\n' | tmp/main --seed 1

   - Right: a refusal at no cost, since that isn't a way to pay. The line says nothing about delivery.
   - Got: a deal at `$130 for trunk + portrait, saturday, cash` (you +$8). It's still cash, and delivery
     tonight is lost. Plain `130` keeps it (you +$24).
   - The other way round, `130 deliver later` is played as an offer to pay next month.

### For the owner to decide
These follow the rules as written, but could hurt a player.
- **In a day, one line too many is played at the next stall.** In README.md's own day, `107` closes the
  first deal, so the `accept` after it buys the next merchant's telescope at its full $115 tag. A spare
  `walk` loses a whole stall. Should a stall's first line have to be repeated if it ends the bargain?
- **An offer well above her price is struck with no warning,** unless it loses you money. `back` makes
  that easier, since it takes her lower price off the screen. At stall 1, `75 with portrait tonight`, `90`,
  `back`, `150 without teapot` pays $150 for terms that she has just quoted at $125.
- **An insult by her private value gets no warning,** as README.md says. At stall 23, `75 later` is over
  half the tags, but it offends her, which costs double patience and any call-back.

Two other named gaps look harmless. "She can refuse more than she'd have taken" didn't turn up in a sweep
of first and second offers at 300 stalls. After paying $1,000,000 you're told that you missed nothing,
which is only true because no higher price can be offered.
