// These tests run the real main on a simulated machine.
import server/scenarios { run_command }

fn with_tool(scene: fn()) { scenarios.run(main, autostart: false, scene) }

test "a stall's number plays it again" with scenarios {
  with_tool(() => {
    first = run_command("", input: "60\n70 with teapot\nwalk\n")
    seed = first.stdout.lines()[0].trim_prefix("THROW IN THE TEAPOT (stall ").trim_suffix(")")
    expect first.exit_code == 0
    expect run_command("--seed {seed}", input: "60\n70 with teapot\nwalk\n") == first
  })
}

test "the end of the input is a walkout" with scenarios {
  with_tool(() => {
    expect run_command("--seed 1") == run_command("--seed 1", input: "quit\n")
  })
}

test "a bad option exits with 2" with scenarios {
  with_tool(() => {
    expect run_command(each("--seed x", "--seed -1", "extra")).exit_code == 2
    expect run_command("--help").stdout.contains("usage")
  })
}

test "a day's number plays it again" with scenarios {
  with_tool(() => {
    first = run_command("--day", input: "ask delivery\nwalk\nwalk\nwalk\n")
    seed = first.stdout.trim_prefix("THROW IN THE TEAPOT (day ").cut(',').0
    expect first.exit_code == 0 and first.stdout.count("CARDS ON THE TABLE") == 3
    expect run_command("--day --seed {seed}", input: "ask delivery\nwalk\nwalk\nwalk\n") == first
  })
}
