# Reviews
Each review describes the commit that it names. The misread lines below are now refused, by README.md's
rules about wording. The owner kept the other findings as they play, and they're rules in NOTES.md.

## 2027-01-08, at 26384b3

### What was tried
- 30,000 random games and days (400,000 lines, 56,000 steps of `back`) through the built program, from
  small, random and the largest stall numbers. A separate judge read only the screen. It checked her
  gain, both sides' values, the missed deals against all 144 sets of terms, the order and prices of
  `back`, warnings, call-backs, late offers, the purse and credit at their limits, and the reckoning.
  It found nothing wrong.
- About 75 odd or conversational lines, which found the bugs below.
- Control characters, a 100 MB line, bad options, a folder as input, and a day piped into itself. All fine.

### Bugs, worst first
Each is a line that's misread and at once becomes a binding deal. README.md says that a line is "read as
meant, or else refused", and rule 6 in NOTES.md that I'm only held to a deal that I offered or accepted.

1. **Turning B down makes an offer for B's terms.**

       printf '75 later\n85\nno b, 150\n' | tmp/main --seed 23

   A is $159 for the desk, paid `later`, and B is $120 for it in cash.
   - Right: $150 for A's terms, which she takes (you +$49), or a refusal at no cost, as `not b, 150` gets.
   - Got: a deal at `$150 for desk, carry, cash` (you +$15), with no warning. Those are the terms just
     turned down, at $30 more than she asked for them. With `--day` it comes out of the purse, and not
     the credit.
   - `no b 150`, `150 without b`, `b? no, 150` and even `no b, a 150` do the same.

2. **A thing that's named and then refused is asked for.**

       printf '75 later\n85\ncash? no, 150\n' | tmp/main --seed 23

   She has just said "I could do better for cash, mind."
   - Right: $150 paid `later`, or a refusal at no cost, as `no cash, 150` gets.
   - Got: the same deal at `$150 for desk, carry, cash`.
   - Likewise at stall 1, after `75 with portrait tonight`, `tonight? no, 130` buys delivery tonight.

3. **Offering to pay on Saturday changes the delivery.**

       printf '75 with portrait tonight\n130 pay saturday\n' | tmp/main --seed 1

   - Right: a refusal at no cost, since that isn't a way to pay. The line says nothing about delivery.
   - Got: a deal at `$130 for trunk + portrait, saturday, cash` (you +$8). It's still cash, and delivery
     tonight is lost. Plain `130` keeps it (you +$24).
   - The other way round, `130 deliver later` is played as an offer to pay next month.

### For the owner to decide
These follow the rules as written, but could hurt a player.
- **In a day, one line too many is played at the next stall.** In README.md's own day, `107` closes the
  first deal, so the `accept` after it buys the next merchant's telescope at its full $115 tag. A spare
  `walk` loses a whole stall. Should a stall's first line have to be repeated if it ends the bargain?
- **An offer well above her price is struck with no warning,** unless it loses you money. `back` makes
  that easier, since it takes her lower price off the screen. At stall 1, `75 with portrait tonight`, `90`,
  `back`, `150 without teapot` pays $150 for terms that she has just quoted at $125.
- **An insult by her private value gets no warning,** as README.md says. At stall 23, `75 later` is over
  half the tags, but it offends her, which costs double patience and any call-back.

Two other named gaps look harmless. "She can refuse more than she'd have taken" didn't turn up in a sweep
of first and second offers at 300 stalls. After paying $1,000,000 you're told that you missed nothing,
which is only true because no higher price can be offered.

## 2027-01-08, second review, at 86845d9
The code hasn't changed, so the three bugs above still stand.

### What was tried
- About 85 more lines: ones that ask for something without naming it, ones that turn a price down,
  repeats in other words, and odd numbers. These found bugs 1 to 3.
- Her unproved rules, at 6,000 stalls of the built program, a third of them second in a day. Each game
  was cut short after every move to read her patience and guesses (21,000 offers, 3,800 questions).
  That checked insults, repeats, her remarks about keenness, that a B pitched as cheaper is cheaper,
  and when she calls back and at what price. It found only bug 4. She bluffed at 67% of stalls, and
  called back at 85% of quiet markets and 23% of packed ones, which fits NOTES.md.
- 547 sweeps of the price on a third or later offer. She never refused more than she'd have taken.
- 120,000 offers put to the same merchant with and without her bluff, in a scratch test, leaving out
  the two cases in NOTES.md. The bluff never made her refuse one.
- A real terminal with Ctrl-D, a line that arrives in pieces, closed input and a full disk. All fine.
- The owner's cases. All match, apart from the help's new line for `back` in examples.jsonl.

### Bugs, worst first
The first two bind the player at once, with no warning, to a deal that they didn't offer. That breaks
rule 6 in NOTES.md, and README.md's "read as meant, or else refused". The last two are small.

1. **Turning her price down buys at that price.**

       printf '75 with portrait tonight\n136? no!\n' | tmp/main --seed 1

   She has just asked $136.
   - Right: a refusal at no cost, as `no!` and `not 136` get. The line offers nothing.
   - Got: a deal at `$136 for trunk + portrait, tonight, cash` (you +$18), from a player who had six
     turns left. README.md's day gets the same terms for $107.
   - `b? 160? no!` likewise buys B at its full $160. This is close to the first review's bug 2, but
     here it's the price that's refused, and the player wanted no deal at all.

2. **A request for delivery, or to add or drop "it", is left out of the deal without a word.**

       printf '76 and deliver it\n' | tmp/main --seed 1

   - Right: a refusal at no cost, as `76 with delivery` gets, since the line doesn't say when. She turns
     down $76 with either delivery.
   - Got: a deal at `$76 for trunk, carry, cash`. She shakes on it, and you carry it home.
     `76 deliver` and `76, deliver it please` do the same.
   - After `75 with portrait tonight`, `90`, `105`, she offers the clock too, at the same $116. Then
     `116 and throw it in` pays $116 and doesn't get the clock (you +$38, and not +$51).
   - After `75 with portrait tonight`, `130, the portrait, drop it` buys the portrait.

3. **A losing deal that's asked for twice running isn't struck, if just one of the lines is `accept`.**

       printf 'accept\n80\naccept\n80\n' | tmp/main --seed 1

   - Right: a deal at $80 on the second line. NOTES.md says "The repeat may be in other words", and
     README.md that such a deal "has to be asked for on two lines running", and "one repeat is always
     enough".
   - Got: `$80 for trunk, carry, cash (you -$3)` and "Say it again if you mean it" all four times, and no
     deal. `accept` and then `deal` works, and so does `80` and then `$80 cash`.

4. **Adding $1 or $2 to an insult isn't counted as a repeat.**

       printf '73 saturday half\n75\n' | tmp/main --seed 1579

   - Right, by NOTES.md: "Repeating terms for less than $3 more also costs double patience", so she has
     2 of 6 left.
   - Got: she isn't annoyed, and has 3 of 6. It favors the player. If an insult "teaches her nothing" is
     meant to cover this, then only the rule's wording is wrong.
