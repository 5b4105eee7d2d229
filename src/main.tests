// These tests run the real main on a simulated machine.
import server/scenarios { CommandResult, check_all_or_nothing, check_concurrent, run_command }

// Runs a test's commands on a machine that has the gate g, made with these options.
fn with_gate(options: Str, scene: fn()) {
  scenarios.run(main, autostart: false, () => {
    expect run_command("init g {options}") == CommandResult {}
    scene()
  })
}

fn failure(message: Str) -> CommandResult {
  CommandResult { exit_code: 1, stderr: "crowd: {message}\n" }
}

// The rows of the history, without their dates and with one space between words.
fn history_rows() -> List<Text> {
  printed = run_command("history g")
  expect printed.exit_code == 0
  printed.stdout.lines()[1..]
    .map(line => line.words().filter(word => not word.ends_with("Z")).join(" "))
}

test "a new gate's history has its settings" with scenarios {
  with_gate("--min 3 --max 8 --period 1m", () => {
    expect history_rows() == ["- - - - - - set to 3 (3 to 8, in periods of 60s)"]
  })
}

test "mistakes in making or naming a gate are refused" with scenarios {
  with_gate("", () => {
    expect run_command("init g") == failure(`"g" is a gate already`)
    expect run_command("init h --min 3 --max 2") == failure("--min (3) is above --max (2)")
    expect run_command("init h --limit 3 --max 2")
      == failure("--limit has to be from --min (1) to --max (2)")
    expect run_command("init h --limit 0").exit_code == 2
    expect run_command("init h --period 0s").exit_code == 2
    expect run_command("history h") == failure("\"h\" isn't a gate: make one with `crowd init`")
  })
}
