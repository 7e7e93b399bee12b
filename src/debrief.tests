import ./fixtures { offer, sample, with_funds }
import ./market { Market }

fn told(last: Deal?, setup: Market = sample) -> Text {
  var played = Bargain(setup), out = Page()
  event = played.play(if last is some(said) { :offer(said) } else { :walk })
  :ended(ending) = event else panic("she should have accepted")
  tell(edit out, played, ending)
  out.text
}

test "a deal reveals both sides' values and what was missed" {
  expect told(offer(100)) == """

    CARDS ON THE TABLE

                To you  To her  To share  Her guess at yours
      desk        $110     $60      +$50                $123
      teapot       $50      $4      +$46                 $27
      lamp         $10     $18       -$8                 $27
      owl          $35     $55      -$20                 $35
      gnome         $6      $3       +$3                 $18
      saturday     $22      $2      +$20                 $12
      tonight      $40      $4      +$36                 $23
      half          $4     $16      -$12                 $11
      later         $7     $30      -$23                 $19

    She really did love the owl.
    Patience left: you 7 of 8, Dot 5 of 6.

               You   Her
      Result  +$10  +$40  $100 for desk, carry, cash
      Missed  +$53  +$82  $153 for desk + teapot + gnome, tonight, cash
      Missed  +$33  +$63  $127 for desk + teapot, carry, cash
      Missed  +$28  +$58  $122 for desk, tonight, cash

    Between you, you left $85 on the table.
    You took 7% of the $135 that there was to gain. She saw you coming.

    """
}

test "a walkout misses all that there was to gain" {
  expect told(none).contains("Result   +$0   +$0  no deal")
  expect told(none).contains("Missed  +$68  +$67  $138 for desk + teapot + gnome, tonight, cash")
  expect told(none).ends_with("you left $135 on the table.\n")
}

test "the best terms miss nothing, even at a bad price" {
  text = told(offer(300, [:teapot, :fourth_extra, :tonight]))
  expect text.contains("You missed nothing") and not text.contains("Missed")
  expect text.contains("You'd have done better to walk away")
}

test "the missed deals, the sum and the verdict go by what could have been paid for" {
  expect told(offer(100), with_funds(sample, 104, 0)).lines().last_items(7) == [
    "  Result  +$10  +$40  $100 for desk, carry, cash",
    "  Missed  +$56  +$40  $104 for desk + teapot, carry, cash",
    "  Missed  +$46  +$40  $104 for desk, tonight, cash",
    "  Missed  +$28  +$42  $104 for desk, saturday, cash",
    "",
    "Between you, you left $46 on the table.",
    "You took 10% of the $96 that there was to gain. She saw you coming.",
  ]
}

test "nothing is missed if no better deal could have been paid for" {
  text = each(told(offer(100), with_funds(sample, 101, 0)), told(none, with_funds(sample, 59, 0)))
  expect text.contains("You missed nothing that you could have paid for.")
  expect not text.contains("Missed")
}
