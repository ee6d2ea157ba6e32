// How the command treats its options and files, and how it fails. The tests of what it finds are in
// end_to_end/.
import csv
import server/scenarios {
  check_all_or_nothing, check_concurrent, read_file, run_command, write_file,
}
import ./end_to_end/runs { command, deciding, expect_refusal, with_lists }

const catalog = "code,description,cost,price\nA,Hydra Shampoo 1L,10,15\n"
const price_list = "code,description,cost\nB,Hydra Shampoo 900ml,11\n"

fn first_update_row() -> Text {
  text = read_file("update.csv") else panic("it exists")
  csv.rows(text, ',')[1][..3].join(",")
}

test "the update is written, by the margin that's asked for" with scenarios {
  with_lists(catalog, price_list, () => {
    result = run_command(command)
    expect result.exit_code == 0 and result.stdout.contains("Hidden price rises (1)")
    expect first_update_row() == "paired,hidden rise (smaller bottle),B"
    expect run_command("{command} --min-margin 27.5").exit_code == 0
    expect first_update_row() == "paired,hidden rise (smaller bottle) | thin margin,B"
  })
}

test "a column that isn't understood is named" with scenarios {
  with_lists(catalog, "code,description,cost,Bulk rate\n", () => {
    result = run_command(command)
    expect result.exit_code == 0
    expect result.stderr == "changeover: new.csv: ignored columns: Bulk rate\n"
  })
}

test "a file with no decisions says so" with scenarios {
  with_lists(catalog, price_list, () => {
    write_file("decisions.csv", "decision,old description,new description,remark\n")
    result = run_command(deciding)
    expect result.stdout.lines()[1] == "Decided by you: 0" and result.stderr == ""
  })
}

test "bad input is refused, and nothing is written" with scenarios {
  with_lists(catalog, price_list, () => {
    expect_refusal("old.csv gone.csv -o update.csv", ["gone.csv: no such file or folder"])
    expect_refusal("new.csv old.csv -o update.csv", [`new.csv: there's no "price" column`])
    expect run_command("{command} --min-margin 100").exit_code == 2
    expect run_command("old.csv new.csv").exit_code == 2

    write_file("new.csv", "code,description,cost\nB,,1\nC,,1\n")
    expect_refusal(command, [
      "new.csv: row 2: there's no description",
      "new.csv: row 3: there's no description",
    ])
    write_file("new.csv", [0xa3])
    expect_refusal(command, ["new.csv: it isn't UTF-8 text, so save it as CSV UTF-8"])
  })
}

test "decisions that can't be read are refused" with scenarios {
  with_lists(catalog, price_list, () => {
    expect_refusal(deciding, ["decisions.csv: no such file or folder"])
    write_file("decisions.csv", [0xa3])
    expect_refusal(deciding, ["decisions.csv: it isn't UTF-8 text, so save it as CSV UTF-8"])
  })
}

test "an input is never overwritten" with scenarios {
  with_lists(catalog, price_list, () => {
    input = each("old.csv", "new.csv")
    expect_refusal("old.csv new.csv -o ./{input}", ["--out would overwrite {input}"])
    expect read_file("old.csv") == catalog and read_file("new.csv") == price_list
  })
}

test "the decisions are never overwritten" with scenarios {
  with_lists(catalog, price_list, () => {
    decided =
      "decision,old description,new description\nsame,Hydra Shampoo 1L,Hydra Shampoo 900ml\n"
    write_file("decisions.csv", decided)
    out = each("decisions.csv", "./decisions.csv")
    expect_refusal("old.csv new.csv --out {out} --decisions decisions.csv", [
      "--out would overwrite decisions.csv",
    ])
    expect read_file("decisions.csv") == decided
  })
}

test "an update that can't be written is an error" with scenarios {
  with_lists(catalog, price_list, () => {
    expect run_command("old.csv new.csv -o gone/update.csv").exit_code == 3
  })
}

test "whatever fails, the update is the old one or the new one" with scenarios {
  with_lists(catalog, price_list, () => check_all_or_nothing(command))
}

test "two runs at once act as if one ran after the other" with scenarios {
  with_lists(catalog, price_list, () => check_concurrent(command, "{command} --min-margin 50"))
}
