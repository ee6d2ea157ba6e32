// These tests run the real main on a simulated machine.
import csv
import server/scenarios {
  CommandResult, check_all_or_nothing, check_concurrent, read_file, run_command, write_file,
}

const catalog = "code,description,cost,price\nA,Hydra Shampoo 1L,10,15\n"
const price_list = "code,description,cost\nB,Hydra Shampoo 900ml,11\n"

fn with_tool(scene: fn()) {
  scenarios.run(
    main,
    autostart: false,
    files: [("old.csv", catalog), ("new.csv", price_list), ("update.csv", "last year's")],
    scene,
  )
}

const command = "old.csv new.csv --out update.csv"

fn first_update_row() -> Text {
  text = read_file("update.csv") else panic("it exists")
  csv.rows(text, ',')[1][..3].join(",")
}

test "the update is written, by the margin that's asked for" with scenarios {
  with_tool(() => {
    result = run_command(command)
    expect result.exit_code == 0 and result.stdout.contains("Hidden price rises (1)")
    expect first_update_row() == "paired,hidden rise (smaller bottle),B"
    expect run_command("{command} --min-margin 27.5").exit_code == 0
    expect first_update_row() == "paired,hidden rise (smaller bottle) | thin margin,B"
  })
}

fn refusal(message: Str) -> CommandResult {
  CommandResult { exit_code: 2, stderr: "changeover: {message}\n" }
}

test "bad input is refused, and nothing is written" with scenarios {
  with_tool(() => {
    expect run_command("old.csv gone.csv -o update.csv")
      == refusal("gone.csv: no such file or folder")
    expect run_command("new.csv old.csv -o update.csv")
      == refusal(`new.csv: there's no "price" column`)
    expect run_command("{command} --min-margin 100").exit_code == 2
    expect run_command("old.csv new.csv").exit_code == 2

    write_file("new.csv", "code,description,cost\nB,,1\nC,,1\n")
    expect run_command(command) == refusal(
      "new.csv: row 2: there's no description\n"
        + "changeover: new.csv: row 3: there's no description"
    )
    write_file("new.csv", [0xa3])
    expect run_command(command) == refusal("new.csv: it isn't UTF-8 text, so save it as CSV UTF-8")
    expect read_file("update.csv") == "last year's"
  })
}

test "an input is never overwritten" with scenarios {
  with_tool(() => {
    input = each("old.csv", "new.csv")
    expect run_command("old.csv new.csv -o ./{input}") == refusal("--out would overwrite {input}")
    expect read_file("old.csv") == catalog and read_file("new.csv") == price_list
  })
}

test "a column that isn't understood is named" with scenarios {
  with_tool(() => {
    write_file("new.csv", "code,description,cost,Bulk rate\n")
    result = run_command(command)
    expect result.exit_code == 0
    expect result.stderr == "changeover: new.csv: ignored columns: Bulk rate\n"
  })
}

test "an update that can't be written is an error" with scenarios {
  with_tool(() => {
    expect run_command("old.csv new.csv -o gone/update.csv").exit_code == 3
  })
}

test "whatever fails, the update is the old one or the new one" with scenarios {
  with_tool(() => check_all_or_nothing(command))
}

test "two runs at once act as if one ran after the other" with scenarios {
  with_tool(() => check_concurrent(command, "{command} --min-margin 50"))
}

fn expect_report(was: Str, now: Str, printed: Str) {
  with_tool(() => {
    write_file("old.csv", was)
    write_file("new.csv", now)
    expect run_command(command) == CommandResult { exit_code: 0, stdout: "{printed}\n" }
  })
}

test "developers whose codes are swapped each pair with their own strength" with scenarios {
  was = """
    code,description,cost,price
    D6,Oxyfix Developer 6% Extra Creamy 1L,3.00,5.00
    D9,Oxyfix Developer 9% Extra Creamy 1L,3.40,5.50
    """
  now = """
    code,description,cost
    D6,OXYFIX DEV 9% EXTRA CREAMY 1L,3.40
    D9,OXYFIX DEV 6% EXTRA CREAMY 1L,3.30
    """
  printed = """
    2 items in the catalog and 2 in the price list: 2 paired, 0 uncertain, 0 new, 0 discontinued

    Hidden price rises (1)
      [D6] Oxyfix Developer 6% Extra Creamy 1L -> [D9] OXYFIX DEV 6% EXTRA CREAMY 1L
          reused code; listed cost 3.00 -> 3.30
          from 1: 0.3000 -> 0.3300 per 100 ml (+10.0%)
    """
  expect_report(was, now, printed)
}
