// Runs the real main on a simulated machine.
import server/scenarios { CommandResult, read_file, run_command }
import /src/main

pub const command = "old.csv new.csv --out update.csv"
pub const deciding = "{command} --decisions decisions.csv"

const earlier_update = "last year's"

// The machine has the two lists and an earlier update, under the names that `command` gives.
pub fn with_lists(was: Str, now: Str, scene: fn()) {
  scenarios.run(
    main.main,
    autostart: false,
    files: [("old.csv", was), ("new.csv", now), ("update.csv", earlier_update)],
    scene,
  )
}

pub fn expect_report(arguments: Str, printed: Str, warnings: [Str] = []) {
  expect run_command(arguments)
    == CommandResult { exit_code: 0, stdout: "{printed}\n", stderr: as_messages(warnings) }
}

// A refused run has to leave the earlier update as it was.
pub fn expect_refusal(arguments: Str, messages: [Str]) {
  expect run_command(arguments) == CommandResult { exit_code: 2, stderr: as_messages(messages) }
  expect read_file("update.csv") == earlier_update
}

fn as_messages(lines: [Str]) -> Text { lines.map(line => "changeover: {line}\n").join("") }
