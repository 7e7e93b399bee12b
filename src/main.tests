// These tests run the real main on a simulated machine.
import server/scenarios { run_command }
import ./typing { to_call_back }

fn with_tool(scene: fn()) { scenarios.run(main, autostart: false, scene) }

test "a stall's number plays it again" with scenarios {
  with_tool(() => {
    first = run_command("", input: "60\n70 with teapot\nwalk\n")
    seed = first.stdout.lines()[0].trim_prefix("THROW IN THE TEAPOT (stall ").trim_suffix(")")
    expect first.exit_code == 0
    expect run_command("--seed {seed}", input: "60\n70 with teapot\nwalk\n") == first
  })
}

test "the end of the input is a walkout" with scenarios {
  with_tool(() => {
    expect run_command("--seed 1") == run_command("--seed 1", input: "quit\n")
  })
}

test "a bad option exits with 2" with scenarios {
  with_tool(() => {
    expect run_command(each("--seed x", "--seed -1", "extra")).exit_code == 2
    expect run_command("--help").stdout.contains("usage")
  })
}

test "a number past the largest stall is out of range" with scenarios {
  with_tool(() => {
    refused = run_command("--day --seed 18446744073709551616")
    expect refused.exit_code == 2 and refused.stdout == "" and refused.stderr.contains("range")
  })
}

test "a day's number plays it again" with scenarios {
  with_tool(() => {
    first = run_command("--day", input: "ask delivery\nwalk\nwalk\nwalk\n")
    seed = first.stdout.trim_prefix("THROW IN THE TEAPOT (day ").cut(',').0
    expect first.exit_code == 0 and first.stdout.count("CARDS ON THE TABLE") == 3
    expect run_command("--day --seed {seed}", input: "ask delivery\nwalk\nwalk\nwalk\n") == first
  })
}

// Keeps the rows that say what each stall came to, and all of the reckoning.
fn day_summary(seed: u64, lines: [Str]) -> Text {
  played = run_command("--day --seed {seed}", input: lines.join("\n"))
  expect played.exit_code == 0
  (stalls, some(reckoning)) =
    played.stdout.cut_text(".\n\nTHE DAY'S RECKONING\n") else panic("no reckoning")
  rows = stalls.lines().filter(line => line.starts_with("  Result") or line.starts_with("  Missed"))
  "{rows.join("\n")}\n{reckoning.trim_suffix("\n\n")}"
}

test "a day where the purse runs low" with scenarios {
  with_tool(() => {
    lines = ["107", "accept", "accept", "accept", "95", "check 95 later", "walk"]
    summary = day_summary(1, to_call_back + lines)
    expect summary == """
        Result  +$47  +$33  $107 for trunk + portrait, tonight, cash
        Missed  +$53  +$38  $114 for trunk + clock + portrait, tonight, cash
        Missed  +$50  +$35  $127 for trunk + clock + portrait, tonight, half
        Missed  +$49  +$35  $102 for trunk + clock + portrait, saturday, cash
        Result  +$12  +$49  $115 for telescope, carry, cash
        Missed  +$80  +$49  $150 for telescope + teapot + lamp, tonight, later
        Missed  +$31  +$67  $135 for telescope, tonight, cash
        Missed  +$23  +$59  $127 for telescope, saturday, cash
        Result   +$0   +$0  no deal
        Missed  +$97  +$26  $150 for carpet + mirror + birdcage + banjo, tonight, later
        Missed  +$14  +$13  $106 for carpet, carry, later
        Missed  +$31  +$30  $128 for carpet, tonight, later

                         You   Her  Missed  Paid  Owed
        Madame Zelenka  +$47  +$33     $11  $107    $0
        Mrs. Okafor     +$12  +$49     $68  $115    $0
        Old Marguerite   +$0   +$0    $123    $0    $0
        Total           +$59  +$82    $202  $222    $0
      """
  })
}

test "a day where the credit is spent to the last dollar" with scenarios {
  with_tool(() => {
    summary = day_summary(3, [
      "251", "check 250", "check 151 later", "check 150 later", "301 half", "302 half", "301 half",
      "301 half", "accept", "1 later", "5", "walk",
    ])
    expect summary == """
        Result  -$192  +$231  $301 for harmonium, carry, half
        Result   +$5  +$35  $95 for carpet, carry, cash
        Missed  +$22  +$37  $99 for carpet, saturday, cash
        Missed  +$14  +$36  $99 for carpet + banjo, carry, cash
        Result  +$0  +$0  no deal

                          You    Her  Missed  Paid  Owed
        Madame Zelenka  -$192  +$231      $0  $151  $150
        Old Marguerite    +$5   +$35     $19   $95    $0
        Mrs. Okafor       +$0    +$0      $0    $0    $0
        Total           -$187  +$266     $19  $246  $150
      """
  })
}

test "the end of the input ends the day at the stall that has just opened" with scenarios {
  with_tool(() => {
    summary = day_summary(2, ["110 with teapot later", "125", "accept", "150"])
    expect summary == """
        Result  +$33   +$76  $150 for telescope + teapot, carry, later
        Missed  +$65  +$108  $212 for telescope + teapot + portrait + lamp, tonight, half
        Missed  +$51   +$93  $170 for telescope + teapot + portrait, carry, half
        Missed  +$49   +$92  $168 for telescope + teapot + portrait, carry, cash
        Result   +$0   +$0  no deal
        Missed  +$33  +$32  $130 for harmonium + globe + clock + owl, saturday, cash
        Missed  +$19  +$18  $70 for harmonium, carry, cash
        Missed  +$24  +$23  $76 for harmonium + globe, carry, cash

                         You   Her  Missed  Paid  Owed
        Mrs. Okafor     +$33  +$76     $64    $0  $150
        Madame Zelenka   +$0   +$0     $65    $0    $0
        Total           +$33  +$76    $129    $0  $150
      """
  })
}

test "a day with nothing to gossip about" with scenarios {
  with_tool(() => {
    summary = day_summary(2, [
      "accept",
      "accept",
      "accept",
      "90 with birdcage mirror later",
      "accept b",
      "100 without mirror birdcage",
      "accept b",
      "accept b",
    ])
    expect summary == """
        Result  +$12   +$49  $115 for telescope, carry, cash
        Missed  +$68  +$105  $209 for telescope + teapot + portrait + lamp, tonight, half
        Missed  +$35   +$71  $144 for telescope + teapot, carry, cash
        Missed  +$30   +$66  $135 for telescope + portrait, carry, cash
        Result  -$11  +$48  $100 for harmonium, carry, cash
        Missed   +$1  +$60  $130 for harmonium + globe + owl, saturday, cash
        Missed   -$6  +$53  $106 for harmonium + globe, carry, cash
        Missed   -$7  +$52  $113 for harmonium + owl, carry, cash
        Result  -$12  +$41  $139 for carpet, tonight, later
        Missed  +$24  +$42  $150 for carpet + mirror + banjo, tonight, later
        Missed  +$11  +$45  $150 for carpet + mirror, tonight, later
        Missed   -$7  +$46  $147 for carpet + banjo, tonight, later

                         You    Her  Missed  Paid  Owed
        Mrs. Okafor     +$12   +$49    $112  $115    $0
        Madame Zelenka  -$11   +$48     $24  $100    $0
        Old Marguerite  -$12   +$41     $37    $0  $139
        Total           -$11  +$138    $173  $215  $139
      """
  })
}

test "a day of walking away, from the largest number" with scenarios {
  with_tool(() => {
    summary = day_summary(18446744073709551615, ["walk", "walk", "walk"])
    expect summary == """
        Result    +$0   +$0  no deal
        Missed  +$104  +$51  $150 for telescope + clock + gnome, tonight, later
        Missed   +$24  +$24  $96 for telescope, carry, cash
        Missed   +$52  +$51  $129 for telescope + clock, carry, cash
        Result   +$0   +$0  no deal
        Missed  +$50  +$49  $132 for trunk + clock + portrait, saturday, half
        Missed  +$12  +$12  $65 for trunk, carry, cash
        Missed  +$42  +$41  $96 for trunk + clock, carry, cash
        Result   +$0   +$0  no deal
        Missed  +$61  +$61  $170 for carpet + mirror + birdcage + banjo, tonight, half
        Missed  +$20  +$20  $80 for carpet, carry, cash
        Missed  +$34  +$34  $101 for carpet + mirror, carry, cash

                        You  Her  Missed  Paid  Owed
        Dot             +$0  +$0    $155    $0    $0
        Madame Zelenka  +$0  +$0     $99    $0    $0
        Old Marguerite  +$0  +$0    $122    $0    $0
        Total           +$0  +$0    $376    $0    $0
      """
  })
}

test "gossip follows a walkout, and quitting ends the day" with scenarios {
  with_tool(() => {
    summary = day_summary(1, [
      "ask delivery", "ask delivery", "ask payment", "10", "10", "10", "10", "10", "10", "look",
      "quit",
    ])
    expect summary == """
        Result   +$0   +$0  no deal
        Missed  +$46  +$45  $121 for trunk + clock + portrait, tonight, cash
        Missed  +$12  +$12  $65 for trunk, carry, cash
        Missed  +$29  +$29  $86 for trunk + portrait, carry, cash
        Result    +$0   +$0  no deal
        Missed  +$118  +$46  $150 for telescope + teapot + portrait + lamp, tonight, later
        Missed   +$31  +$30  $96 for telescope, carry, cash
        Missed   +$49  +$49  $117 for telescope, tonight, cash

                        You  Her  Missed  Paid  Owed
        Madame Zelenka  +$0  +$0     $91    $0    $0
        Mrs. Okafor     +$0  +$0    $164    $0    $0
        Total           +$0  +$0    $255    $0    $0
      """
  })
}

test "a day where a late offer empties the purse" with scenarios {
  with_tool(() => {
    summary = day_summary(1, to_call_back + ["251", "250", "250", "quit"])
    expect summary == """
        Result  -$96  +$176  $250 for trunk + portrait, tonight, cash
        Missed  -$93  +$178  $270 for trunk + clock + portrait, tonight, half
        Missed  -$94  +$178  $245 for trunk + clock + portrait, saturday, cash
        Result   +$0   +$0  no deal
        Missed  +$80  +$49  $150 for telescope + teapot + lamp, tonight, later
        Missed  +$40  +$40  $107 for telescope, carry, later
        Missed  +$59  +$58  $127 for telescope, tonight, later

                         You    Her  Missed  Paid  Owed
        Madame Zelenka  -$96  +$176      $5  $250    $0
        Mrs. Okafor      +$0    +$0    $129    $0    $0
        Total           -$96  +$176    $134  $250    $0
      """
  })
}

test "there's no purse without --day" with scenarios {
  with_tool(() => {
    screen = run_command("--seed 1", input: "300\n300\n").stdout
    expect screen.contains("-$223  +$247  $300 for trunk, carry, cash")
    expect not screen.contains("Purse") and not screen.contains("RECKONING")
  })
}
