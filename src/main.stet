// changeover CATALOG PRICE_LIST --out UPDATE [--min-margin PERCENT] [--decisions FILE]
//   [--raise-prices]
//
// The only module that reads or writes anything.
import cli
import io
import system
import ./columns { Source }
import ./decision_sheet
import ./decisions { Decisions }
import ./grid { BadSheet }
import ./item { Item }
import ./money { Percent }
import ./report
import ./sheet { Sheet }
import ./update
import ./update_sheet

// Pairs a supplier's new price list with your catalog, and writes a catalog update.
data Options {
  catalog: cli.File,         // your catalog, as CSV with code, description, cost and price columns
  price_list: cli.File,      // the new list, as CSV with code, description and cost columns
  out: cli.File,             // where to write the update
  min_margin: Percent = 20,  // flag margins below this share of the selling price
  decisions: cli.File?,      // a copy of an update, with your decisions filled in
  raise_prices: Bool,        // put the suggested prices in, where margins are thin
}

Options is cli.Cli {
  catalog as "CATALOG",
  price_list as "PRICE_LIST",
  out as "-o --out UPDATE",
  min_margin as "--min-margin PERCENT",
  decisions as "--decisions FILE",
  raise_prices as "--raise-prices"
}

// The ways that a run can fail, with the messages for the user.
type Failure = bad_input(List<Text>) | write_failed(Text)

fn read_text(file: cli.File) -> Text {
  bytes = io.read(file.path()) catch e { fail Failure.bad_input(["{e.unquoted()}"]) }
  bytes.into_text()
    else fail Failure.bad_input(["{file.text()}: it isn't UTF-8 text, so save it as CSV UTF-8"])
}

fn refusal_of(file: cli.File, bad: BadSheet) -> Failure {
  :bad_input(bad.problems.map(problem => "{file.text()}: {problem}"))
}

fn read_sheet(file: cli.File, source: Source) -> Sheet {
  text = read_text(file)
  found = sheet.read(text, source) catch bad { fail refusal_of(file, bad) }

  // One of these may be a discount or a size under a heading that wasn't understood.
  if not found.ignored_columns.is_empty() {
    print_message("{file.text()}: ignored columns: {found.ignored_columns.join(", ")}")
  }

  found
}

fn read_decisions(file: cli.File?, catalog: [Item], price_list: [Item]) -> Decisions {
  given = file else return Decisions()
  text = read_text(given)
  decision_sheet.read(text, catalog, price_list) catch bad { fail refusal_of(given, bad) }
}

fn refuse_to_overwrite(input: cli.File, out: cli.File) {
  is_same = io.is_same_file(input.path(), out.path()) catch e {
    fail Failure.write_failed("{e.unquoted()}")
  }

  if is_same {
    fail Failure.bad_input(["--out would overwrite {input.text()}"])
  }
}

// The only way that any file changes is by one save, which replaces it whole.
claim never uses files except [files.read, io.save]
claim never uses io.save except [run]

fn run(options: Options) {
  claim io.save.calls.size <= 1
  claim before io.save(path, _, _) {
    path == options.out.path()
      and io.is_same_file(options.catalog.path(), path) returned false
      and io.is_same_file(options.price_list.path(), path) returned false
      and if options.decisions is some(file) { io.is_same_file(file.path(), path) returned false }
  }

  // What's saved and what's printed are written from the same rows, which come from the two lists
  // and the decisions.
  claim before io.save(_, bytes, _) {
    any update.build(was, now, minimum, decided, raises_prices) returned rows {
      minimum == options.min_margin
        and raises_prices == options.raise_prices
        and bytes == update_sheet.write(rows).bytes
        and (any read_decisions(file, current, offered) returned found {
          file == options.decisions and current == was and offered == now and found == decided
        })
        and (any read_sheet(file, source) returned found {
          file == options.catalog and source is :catalog and found.items == was
        })
        and any read_sheet(file, source) returned found {
          file == options.price_list and source is :price_list and found.items == now
        }
    }
  }

  claim if succeeds {
    io.save returned _ and any update.build(_, _, _, _, _) returned rows {
      io.printed()
        == report.write(
          rows,
          options.min_margin,
          options.decisions is not none,
          options.raise_prices,
        ).bytes
    }
  }

  claim update.build.calls.size <= 1

  catalog = read_sheet(options.catalog, :catalog)
  price_list = read_sheet(options.price_list, :price_list)
  decided = read_decisions(options.decisions, catalog.items, price_list.items)
  refuse_to_overwrite(options.catalog, options.out)
  refuse_to_overwrite(options.price_list, options.out)
  if options.decisions is some(file) { refuse_to_overwrite(file, options.out) }

  rows =
    update.build(catalog.items, price_list.items, options.min_margin, decided, options.raise_prices)
  io.save(options.out.path(), update_sheet.write(rows)) catch e {
    fail Failure.write_failed("{e.unquoted()}")
  }

  io.with_stdout(
    add => add(
      report.write(rows, options.min_margin, options.decisions is not none, options.raise_prices)
    )
  ) catch e {
    fail Failure.write_failed("the update is saved, but the report is incomplete: {e.text()}")
  }
}

fn print_message(message: Str) {
  _ = io.report(0, "changeover: {system.unquoted_line(message)}")
}

fn main() -> u8 {
  options = cli.read<Options>("changeover") catch e { return cli.report(e) }
  run(options) catch failure {
    match failure {
      :bad_input(messages) => {
        for message in messages { print_message(message) }
        return 2
      }
      :write_failed(message) => {
        print_message(message)
        return 3
      }
    }
  }

  0
}
