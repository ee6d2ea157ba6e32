// Which prices --raise-prices raises, and how the update and the report show them.
import csv
import server/scenarios { read_file, run_command, write_file }
import ./runs { command, deciding, expect_report, with_lists }

const raising = "{command} --raise-prices"

// Each row's notes, price, margin and suggested price.
fn update_prices() -> List<Text> {
  rows = csv.rows(read_file("update.csv") else panic("it exists"), ',')
  at = rows[0].find("price") else panic("it has prices")
  rows[1..].map(row => "{row[1]},{row[at]},{row[at + 1]},{row[at + 3]}")
}

test "a raised price is in the update, which can be the next catalog" with scenarios {
  was = """
    code,description,cost,price
    H1,Hydra Shampoo 1L,6.00,8.00
    H2,Hydra Mask 250ml,4.00,8.00
    """
  now = """
    code,description,cost
    H1,HYDRA SHAMPOO 1L,7.00
    H2,HYDRA MASK 250ML,4.00
    """
  printed = """
    2 items in the catalog and 2 in the price list: 2 paired, 0 uncertain, 0 new, 0 discontinued
    Prices raised: 1

    Margins below 20% (1)
      [H1] HYDRA SHAMPOO 1L
          25.0% -> 12.5%; price raised from 8.00 to 8.75

    Other price rises (1)
      [H1] Hydra Shampoo 1L -> [H1] HYDRA SHAMPOO 1L
          from 1: 0.6000 -> 0.7000 per 100 ml (+16.7%)
    """
  printed_next = """
    2 items in the catalog and 2 in the price list: 2 paired, 0 uncertain, 0 new, 0 discontinued

    Margins below 60% (2)
      [H1] HYDRA SHAMPOO 1L
          20.0% -> 20.0%, already thin; raise the price from 8.75 to 17.50
      [H2] HYDRA MASK 250ML
          50.0% -> 50.0%, already thin; raise the price from 8.00 to 10.00
    """
  with_lists(was, now, () => {
    expect_report(raising, printed)
    expect update_prices()
      == ["rise | thin margin | price raised from 8.00,8.75,20.0%,8.75", ",8.00,50.0%,"]
    next = run_command("update.csv new.csv --out next.csv --min-margin 60")
    expect next.exit_code == 0 and next.stdout == "{printed_next}\n"
  })
}

test "a margin that was thin already is raised, and one at the minimum isn't" with scenarios {
  was = """
    code,description,cost,cost 6+,price
    L1,Lumina 7.1 60ml,5.00,4.50,6.25
    L2,Lumina 8.1 60ml,6.00,5.40,8.00
    """
  now = """
    code,description,cost,6+
    L1,LUMINA 7/1 60ML,5.00,10%
    L2,LUMINA 8/1 60ML,6.00,10%
    """
  printed = """
    2 items in the catalog and 2 in the price list: 2 paired, 0 uncertain, 0 new, 0 discontinued
    Prices raised: 1

    Margins below 25% (1)
      [L1] LUMINA 7/1 60ML
          20.0% -> 20.0%, already thin; price raised from 6.25 to 6.67
    """
  with_lists(was, now, () => {
    expect_report("{raising} --min-margin 25", printed)
    expect update_prices()
      == ["thin margin, as before | price raised from 6.25,6.67,25.0%,6.67", ",8.00,25.0%,"]
  })
}

test "a price is raised from what it would be for the new pack" with scenarios {
  was = """
    code,description,cost,price
    H3,Hydra Conditioner 12 x 250ml,24.00,36.00
    """
  now = """
    code,description,cost
    H3,HYDRA COND 6 X 250ML,15.00
    """
  printed = """
    1 item in the catalog and 1 in the price list: 1 paired, 0 uncertain, 0 new, 0 discontinued
    Prices raised: 1

    Hidden price rises (1)
      [H3] Hydra Conditioner 12 x 250ml -> [H3] HYDRA COND 6 X 250ML
          changed pack; listed cost 24.00 -> 15.00
          from 1: 0.8000 -> 1.0000 per 100 ml (+25.0%)

    Margins below 20% (1)
      [H3] HYDRA COND 6 X 250ML
          33.3% -> 16.6%; price raised from 18.00 to 18.75
    """
  with_lists(was, now, () => {
    expect_report(raising, printed)
    expect update_prices()
      == ["hidden rise (changed pack) | thin margin | price raised from 18.00,18.75,20.0%,18.75"]
  })
}

test "a decided pair is raised, and an update given back needs the option again" with scenarios {
  was = """
    code,description,cost,price
    H1,Hydra Shampoo 500ml,5.00,8.00
    """
  now = """
    code,description,cost
    V9,VELVET WASH 500ML,6.50
    """
  decided = """
    decision,old description,new description
    same,Hydra Shampoo 500ml,VELVET WASH 500ML
    """
  printed = """
    1 item in the catalog and 1 in the price list: 1 paired, 0 uncertain, 0 new, 0 discontinued
    Decided by you: 1
    Prices raised: 1

    Margins below 20% (1)
      [V9] VELVET WASH 500ML
          37.5% -> 18.7%; price raised from 8.00 to 8.13

    Other price rises (1)
      [H1] Hydra Shampoo 500ml -> [V9] VELVET WASH 500ML
          from 1: 1.0000 -> 1.3000 per 100 ml (+30.0%)
    """
  printed_without = """
    1 item in the catalog and 1 in the price list: 1 paired, 0 uncertain, 0 new, 0 discontinued
    Decided by you: 1

    Margins below 20% (1)
      [V9] VELVET WASH 500ML
          37.5% -> 18.7%; raise the price from 8.00 to 8.13

    Other price rises (1)
      [H1] Hydra Shampoo 500ml -> [V9] VELVET WASH 500ML
          from 1: 1.0000 -> 1.3000 per 100 ml (+30.0%)
    """
  with_lists(was, now, () => {
    write_file("decisions.csv", decided)
    expect_report("{deciding} --raise-prices", printed)
    again = "old.csv new.csv --out again.csv --decisions update.csv"
    expect_report(again, printed_without)
    expect_report("{again} --raise-prices", printed)
    expect read_file("again.csv") == read_file("update.csv")
  })
}

// The update has to be just what it is without the option.
fn expect_none_raised(printed: Str) {
  expect_report(raising, printed)
  expect run_command("old.csv new.csv --out plain.csv").exit_code == 0
  expect read_file("update.csv") == read_file("plain.csv")
}

test "no price is raised if it's discontinued, 0, blank or would be over a billion" with scenarios {
  was = """
    code,description,cost,price
    L1,Lumina 7.1 60ml,4.50,5.00
    S1,Hydra Shampoo 30ml,0.40,0
    H2,Hydra Mask 250ml,4.00,
    X1,Aurum Serum 50ml,900000000,1000000000
    """
  now = """
    code,description,cost
    S1,HYDRA SHAMPOO 30ML,0.40
    H2,HYDRA MASK 250ML,4.00
    X1,AURUM SERUM 50ML,900000000
    L9,LUMINA 9.3 60ML,4.50
    """
  printed = """
    4 items in the catalog and 4 in the price list: 3 paired, 0 uncertain, 1 new, 1 discontinued
    Prices raised: 0

    Margins below 20% (3)
      [L1] Lumina 7.1 60ml
          10.0% -> 10.0%, already thin; raise the price from 5.00 to 5.63
      [S1] HYDRA SHAMPOO 30ML
          none -> none, already thin; raise the price from 0.00 to 0.50
      [X1] AURUM SERUM 50ML
          10.0% -> 10.0%, already thin; raise the price from 1000000000.00 to 1125000000.00

    New (1)
      [L9] LUMINA 9.3 60ML

    Discontinued (1)
      [L1] Lumina 7.1 60ml
    """
  with_lists(was, now, () => expect_none_raised(printed))
}

test "an uncertain pair's price isn't raised" with scenarios {
  was = "code,description,cost,price\nA,Gel 1L,7,8"
  now = "code,description,cost\nA,Gel 1kg,9"
  printed = """
    1 item in the catalog and 1 in the price list: 0 paired, 1 uncertain, 0 new, 0 discontinued
    Prices raised: 0

    Margins below 20% (1)
      [A] Gel 1L
          12.5% -> 12.5%, already thin; raise the price from 8.00 to 8.75

    Uncertain, so no price changes (1)
      [A] Gel 1L -> [A] Gel 1kg
          the sizes aren't in the same measure; thin margin, as before
    """
  with_lists(was, now, () => expect_none_raised(printed))
}
