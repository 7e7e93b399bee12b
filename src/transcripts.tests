// Whole bargains, word for word. Each line that the player types begins with "> ".
import ./game { Game }
import ./market { Market }

// A transcript leaves out the opening, blank lines, and the values that debrief.tests checks.
fn expect_transcript(seed: u64, transcript: Str) {
  var game = Game(Market(seed)), played = ""
  for line in transcript.lines().filter_map(row => row.strip_prefix("> ")) {
    reply = game.respond(line)
    (talk, cards) = reply.cut_text("CARDS ON THE TABLE")
    played.add("> {line}\n{talk}")
    if cards is some(rest) {
      from = rest.find_bytes("Patience left") else panic("the cards always say")
      played.add(rest[from..])
    }
  }

  expect played.lines().filter(row => not row.is_empty()) == transcript.lines()
}

test "the bargain in README.md" {
  expect_transcript(1, """
    > 75 with portrait tonight
    She sucks her teeth. "I have a cat to feed, you know."
    "Or take the teapot too. They belong together."
      A: $136 for trunk + portrait, tonight, cash (you +$18)
      B: $160 for trunk + teapot + portrait, tonight, cash (you +$5)
    You have patience for 6 more turns.
    > 90
    She puts down her sandwich. "Warmer."
      A: $125 for trunk + portrait, tonight, cash (you +$29)
    You have patience for 5 more turns.
    > 105
    "I knew you were a person of taste. You move, I move."
    She dabs her eyes. "Or, heaven forgive me, I could let the clock go too."
    She has started wrapping things in newspaper. Her patience is nearly gone.
      A: $116 for trunk + portrait, tonight, cash (you +$38)
      B: $116 for trunk + clock + portrait, tonight, cash (you +$51)
    You have patience for 4 more turns.
    > accept
    "You're robbing me," says Madame Zelenka, and shakes on it.
    Patience left: you 4 of 7, Madame Zelenka 2 of 5.
               You   Her
      Result  +$38  +$42  $116 for trunk + portrait, tonight, cash
      Missed  +$44  +$47  $123 for trunk + clock + portrait, tonight, cash
      Missed  +$41  +$44  $136 for trunk + clock + portrait, tonight, half
      Missed  +$40  +$44  $111 for trunk + clock + portrait, saturday, cash
    Between you, you left $11 on the table.
    You took 41% of the $91 that there was to gain. A regular. She'll nod to you
    next time.
    """)
}

test "each kind of mistake has its answer, and a deal at the trunk's worth breaks even" {
  expect_transcript(1, """
    > 70 with Haddock
    She doesn't follow "haddock". Try look, or help.
    > 70.50
    A price is a whole number of dollars, from 0 to 1000000.
    > 1000001
    A price is a whole number of dollars, from 0 to 1000000.
    > 70 80
    One price at a time, please.
    > drop 10
    Name the whole price, and not an amount to add or take off.
    > carry
    Name a price, unless you're asking for something more than she has quoted.
    > ask
    Ask about one thing: a good, delivery or payment.
    > 70 - teapot
    Do you mean "with teapot" or "without teapot"?
    > 70 half cash
    That says two things about paying later. Pick one.
    > 70 without the trunk
    The trunk is what you came for, so it stays in the deal.
    > b 70
    She has no suggestion B on the table.
    > 77
    "You're robbing me," says Madame Zelenka, and shakes on it.
    Patience left: you 6 of 7, Madame Zelenka 4 of 5.
               You   Her
      Result   +$0  +$24  $77 for trunk, carry, cash
      Missed  +$34  +$57  $133 for trunk + clock + portrait, tonight, cash
      Missed  +$17  +$41  $98 for trunk + portrait, carry, cash
      Missed  +$11  +$35  $105 for trunk, tonight, cash
    Between you, you left $67 on the table.
    You broke even, which you could have done at home.
    """)
}

test "the fine points of wording, and the lines that are taken word by word" {
  expect_transcript(1, """
    > 75 with portrait tonight
    She sucks her teeth. "I have a cat to feed, you know."
    "Or take the teapot too. They belong together."
      A: $136 for trunk + portrait, tonight, cash (you +$18)
      B: $160 for trunk + teapot + portrait, tonight, cash (you +$5)
    You have patience for 6 more turns.
    > offer no, 90
    She can't tell what you're turning down. Say only what you're offering.
    > 130 no -portrait
    She can't tell what you're turning down. Say only what you're offering.
    > 130 with, teapot
    Name the thing that you want to add or drop.
    > 130 no cash
    She doesn't follow "cash". Try look, or help.
    > check 130 with -portrait
      $130 for trunk, tonight, cash (you -$14)
    > check 130 without +teapot
      $130 for trunk + teapot + portrait, tonight, cash (you +$35)
    > check 130 without the portrait, teapot
      $130 for trunk, tonight, cash (you -$14)
    > check 136?
      $136 for trunk + portrait, tonight, cash (you +$18)
    > check 150 - b
      $150 for trunk + teapot + portrait, tonight, cash (you +$15)
    > 130 saturday
    "You're robbing me," says Madame Zelenka, and shakes on it.
    Patience left: you 5 of 7, Madame Zelenka 3 of 5.
               You   Her
      Result   +$8  +$65  $130 for trunk + portrait, saturday, cash
      Missed  +$17  +$74  $150 for trunk + clock + portrait, tonight, cash
      Missed  +$14  +$70  $137 for trunk + clock + portrait, saturday, cash
      Missed  +$12  +$68  $142 for trunk + portrait, tonight, cash
    Between you, you left $18 on the table.
    You took 8% of the $91 that there was to gain. She saw you coming.
    """)
}

test "she has a story about each thing" {
  expect_transcript(25, """
    > ask about the desk
    "I paid good money for it. Not what's on the tag, I grant you."
      A: $120 for desk, carry, cash (you -$26)
    You have patience for 7 more turns.
    > ask about the teapot
    "It was my mother's. It's all that she left me, apart from the knees." It's
    thick with dust, and somebody has stood a mug on it.
      A: $120 for desk, carry, cash (you -$26)
    You have patience for 6 more turns.
    > ask about the globe
    "Those sell. If you don't take it, somebody will."
      A: $120 for desk, carry, cash (you -$26)
    You have patience for 5 more turns.
    > ask about the owl
    "That? I've packed it and unpacked it every Sunday for six years."
      A: $120 for desk, carry, cash (you -$26)
    You have patience for 4 more turns.
    > ask about the clock
    "It came over the mountains with my grandmother, on her lap." There isn't a
    speck of dust on it, and she has moved it out of the sun.
      A: $120 for desk, carry, cash (you -$26)
    You have patience for 3 more turns.
    > ask about delivery
    "Delivery? The van goes past your street anyway."
      A: $120 for desk, carry, cash (you -$26)
    You have patience for 2 more turns.
    > ask about payment
    "Money's money. I'm in no hurry for it."
      A: $120 for desk, carry, cash (you -$26)
    You have patience for 1 more turn.
    > quit
    You walk off into the crowd, and she lets you go.
    Patience left: you 1 of 8, Aunt Bao 9 of 9.
               You   Her
      Result   +$0   +$0  no deal
      Missed  +$55  +$55  $220 for desk + teapot + globe + owl + clock, tonight, half
      Missed   +$9   +$8  $85 for desk, carry, cash
      Missed  +$32  +$31  $114 for desk + teapot, carry, cash
    Between you, you left $110 on the table.
    """)
}

test "she throws in her junk, and then settles for less when her patience is gone" {
  expect_transcript(122, """
    > 94 with clock mirror
    "A man was here this morning who offered more. He's coming back."
    She's beginning to doubt that you care much about the gramophone.
    "Or pay me next month. You have an honest face."
      A: $182 for gramophone + clock + mirror, carry, cash (you +$21)
      B: $192 for gramophone + clock + mirror, carry, later (you +$20)
    You have patience for 7 more turns.
    > 108
    Her eyebrows go up. "Now we're talking. Here's what I can do."
    "Or my nephew could drop it round on Saturday."
      A: $162 for gramophone + clock + mirror, carry, cash (you +$41)
      B: $171 for gramophone + clock + mirror, saturday, cash (you +$46)
    You have patience for 6 more turns.
    > 109
    "If you won't move, why should I?" She's annoyed.
      A: $156 for gramophone + clock + mirror, carry, cash (you +$47)
    You have patience for 5 more turns.
    > 123
    "I knew you were a person of taste. You move, I move."
    She dabs her eyes. "Or, heaven forgive me, I could let the typewriter go too."
    She has started wrapping things in newspaper. Her patience is nearly gone.
      A: $143 for gramophone + clock + mirror, carry, cash (you +$60)
      B: $143 for gramophone + clock + typewriter + mirror, carry, cash (you +$98)
    You have patience for 4 more turns.
    > 124
    "That's the same offer in a different hat." She's annoyed.
    She's looking past you for other customers. Her patience is nearly gone.
      A: $141 for gramophone + clock + mirror, carry, cash (you +$62)
    You have patience for 3 more turns.
    > 132
    "You're robbing me," says Dot, and shakes on it.
    Patience left: you 2 of 8, Dot 0 of 8.
               You   Her
      Result  +$71  +$36  $132 for gramophone + clock + mirror, carry, cash
      Missed  +$95  +$60  $180 for gramophone + clock + typewriter + mirror, tonight, later
      Missed  +$88  +$53  $153 for gramophone + clock + typewriter + mirror, carry, cash
      Missed  +$75  +$39  $153 for gramophone + clock + mirror, tonight, cash
    Between you, you left $48 on the table.
    You took 45% of the $155 that there was to gain. A regular. She'll nod to you
    next time.
    """)
}

test "generous offers bring her down fast" {
  expect_transcript(542, """
    > 99 with owl typewriter
    She sucks her teeth. "I have a cat to feed, you know."
    "Or pay me half now, if that's easier."
      A: $180 for carpet + owl + typewriter, carry, cash (you +$69)
      B: $188 for carpet + owl + typewriter, carry, half (you +$71)
    You have patience for 6 more turns.
    > 113
    She puts down her sandwich. "Warmer."
      A: $163 for carpet + owl + typewriter, carry, cash (you +$86)
    You have patience for 5 more turns.
    > 127
    "I knew you were a person of taste. You move, I move."
      A: $150 for carpet + owl + typewriter, carry, cash (you +$99)
    You have patience for 4 more turns.
    > 135
    "You're robbing me," says Old Marguerite, and shakes on it.
    Patience left: you 3 of 7, Old Marguerite 5 of 9.
                You   Her
      Result  +$114  +$30  $135 for carpet + owl + typewriter, carry, cash
      Missed  +$119  +$34  $164 for carpet + owl + typewriter + mirror, carry, later
      Missed  +$117  +$33  $153 for carpet + owl + typewriter, carry, later
      Missed  +$116  +$32  $143 for carpet + owl + typewriter, carry, half
    Between you, you left $9 on the table.
    You took 74% of the $153 that there was to gain. She wonders if you'd like a
    job.
    """)
}

test "two insults and two slow offers wear her out" {
  expect_transcript(441, """
    > 47 with saturday
    "Shall I wrap up my shoes for you as well?" She's offended.
    "Or take the birdcage too. They belong together."
      A: $114 for trunk, saturday, cash (you +$3)
      B: $129 for trunk + birdcage, saturday, cash (you +$12)
    You have patience for 8 more turns.
    > 48
    She tells the next stall what you offered. They laugh. She's offended.
    She dabs her eyes. "Or, heaven forgive me, I could let the teapot go too."
    She has started wrapping things in newspaper. Her patience is nearly gone.
      A: $114 for trunk, saturday, cash (you +$3)
      B: $114 for trunk + teapot, saturday, cash (you +$52)
    You have patience for 7 more turns.
    > 49
    She sucks her teeth. "I have a cat to feed, you know."
    She's beginning to doubt that you care much about the trunk.
    "Or take the globe too. They belong together."
    She's looking past you for other customers. Her patience is nearly gone.
      A: $111 for trunk, saturday, cash (you +$6)
      B: $136 for trunk + globe, saturday, cash (you -$6)
    You have patience for 6 more turns.
    > 57
    She counts something on her fingers. "Not quite, dear."
    "It's the delivery that hurts. Couldn't you carry it?"
    She's jingling the keys to her van. Her patience is nearly gone.
      A: $108 for trunk, saturday, cash (you +$9)
      B: $80 for trunk, carry, cash (you +$31)
    You have patience for 5 more turns.
    > 71
    "We're closed." She throws a sheet over the stall and goes for tea.
    Patience left: you 4 of 9, Old Marguerite 0 of 7.
               You   Her
      Result   +$0   +$0  no deal
      Missed  +$62  +$62  $122 for trunk + teapot + birdcage, carry, cash
      Missed  +$24  +$23  $93 for trunk, saturday, cash
      Missed  +$45  +$45  $121 for trunk + teapot, saturday, cash
    Between you, you left $124 on the table.
    """)
}

test "$2 more than an insult isn't a repeat, but $2 more than that is" {
  expect_transcript(1579, """
    > 73 saturday half
    "Shall I wrap up my shoes for you as well?" She's offended.
    "Or take the typewriter too. They belong together."
      A: $180 for desk, saturday, half (you +$29)
      B: $208 for desk + typewriter, saturday, half (you +$18)
    You have patience for 5 more turns.
    > 75
    "A man was here this morning who offered more. He's coming back."
    She's beginning to doubt that you care much about the desk.
    "Or take the teapot too. They belong together."
    She has started wrapping things in newspaper. Her patience is nearly gone.
      A: $164 for desk, saturday, half (you +$45)
      B: $180 for desk + teapot, saturday, half (you +$58)
    You have patience for 4 more turns.
    > 77
    "That's the same offer in a different hat." She's annoyed.
    "Or take the gnome too. They belong together."
    She's looking past you for other customers. Her patience is nearly gone.
      A: $161 for desk, saturday, half (you +$48)
      B: $174 for desk + gnome, saturday, half (you +$53)
    You have patience for 3 more turns.
    > quit
    You walk off into the crowd, and she lets you go.
    Patience left: you 3 of 6, Aunt Bao 1 of 6.
               You   Her
      Result   +$0   +$0  no deal
      Missed  +$74  +$73  $219 for desk + teapot + gnome + typewriter, tonight, half
      Missed  +$52  +$52  $157 for desk, saturday, half
      Missed  +$65  +$65  $173 for desk + teapot, saturday, half
    Between you, you left $147 on the table.
    """)
}
