// These tests run the real main on a simulated machine.
import csv
import server/scenarios {
  check_all_or_nothing, check_concurrent, read_file, run_command, write_file,
}
import ./runs { command, deciding, expect_refusal, expect_report, with_lists }

const catalog = "code,description,cost,price\nA,Hydra Shampoo 1L,10,15\n"
const price_list = "code,description,cost\nB,Hydra Shampoo 900ml,11\n"

fn first_update_row() -> Text {
  text = read_file("update.csv") else panic("it exists")
  csv.rows(text, ',')[1][..3].join(",")
}

test "the update is written, by the margin that's asked for" with scenarios {
  with_lists(catalog, price_list, () => {
    result = run_command(command)
    expect result.exit_code == 0 and result.stdout.contains("Hidden price rises (1)")
    expect first_update_row() == "paired,hidden rise (smaller bottle),B"
    expect run_command("{command} --min-margin 27.5").exit_code == 0
    expect first_update_row() == "paired,hidden rise (smaller bottle) | thin margin,B"
  })
}

test "bad input is refused, and nothing is written" with scenarios {
  with_lists(catalog, price_list, () => {
    expect_refusal("old.csv gone.csv -o update.csv", ["gone.csv: no such file or folder"])
    expect_refusal("new.csv old.csv -o update.csv", [`new.csv: there's no "price" column`])
    expect run_command("{command} --min-margin 100").exit_code == 2
    expect run_command("old.csv new.csv").exit_code == 2

    write_file("new.csv", "code,description,cost\nB,,1\nC,,1\n")
    expect_refusal(command, [
      "new.csv: row 2: there's no description",
      "new.csv: row 3: there's no description",
    ])
    write_file("new.csv", [0xa3])
    expect_refusal(command, ["new.csv: it isn't UTF-8 text, so save it as CSV UTF-8"])
  })
}

test "an input is never overwritten" with scenarios {
  with_lists(catalog, price_list, () => {
    input = each("old.csv", "new.csv")
    expect_refusal("old.csv new.csv -o ./{input}", ["--out would overwrite {input}"])
    expect read_file("old.csv") == catalog and read_file("new.csv") == price_list
  })
}

test "a column that isn't understood is named" with scenarios {
  with_lists(catalog, "code,description,cost,Bulk rate\n", () => {
    result = run_command(command)
    expect result.exit_code == 0
    expect result.stderr == "changeover: new.csv: ignored columns: Bulk rate\n"
  })
}

test "an update that can't be written is an error" with scenarios {
  with_lists(catalog, price_list, () => {
    expect run_command("old.csv new.csv -o gone/update.csv").exit_code == 3
  })
}

test "whatever fails, the update is the old one or the new one" with scenarios {
  with_lists(catalog, price_list, () => check_all_or_nothing(command))
}

test "two runs at once act as if one ran after the other" with scenarios {
  with_lists(catalog, price_list, () => check_concurrent(command, "{command} --min-margin 50"))
}

test "developers whose codes are swapped each pair with their own strength" with scenarios {
  was = """
    code,description,cost,price
    D6,Oxyfix Developer 6% Extra Creamy 1L,3.00,5.00
    D9,Oxyfix Developer 9% Extra Creamy 1L,3.40,5.50
    """
  now = """
    code,description,cost
    D6,OXYFIX DEV 9% EXTRA CREAMY 1L,3.40
    D9,OXYFIX DEV 6% EXTRA CREAMY 1L,3.30
    """
  printed = """
    2 items in the catalog and 2 in the price list: 2 paired, 0 uncertain, 0 new, 0 discontinued

    Hidden price rises (1)
      [D6] Oxyfix Developer 6% Extra Creamy 1L -> [D9] OXYFIX DEV 6% EXTRA CREAMY 1L
          reused code; listed cost 3.00 -> 3.30
          from 1: 0.3000 -> 0.3300 per 100 ml (+10.0%)
    """
  with_lists(was, now, () => expect_report(command, printed))
}

test "shades such as 7KG and 7CC pair only with their own" with scenarios {
  was = """
    code,description,cost,price
    T1,Topchic 7N 60ml,5.00,8.00
    T2,Topchic 7KG 60ml,5.00,8.00
    T3,Topchic 8KG 60ml,5.00,8.00
    T4,Topchic 7CC 60ml,5.00,8.00
    """
  now = """
    code,description,cost
    T1,TOPCHIC 7N 60ML,5.00
    T2,TOPCHIC 8KG 50ML,5.00
    T3,TOPCHIC 7KG 60ML,5.00
    T4,TOPCHIC 6CC 60ML,5.00
    """
  printed = """
    4 items in the catalog and 4 in the price list: 3 paired, 0 uncertain, 1 new, 1 discontinued

    Hidden price rises (1)
      [T3] Topchic 8KG 60ml -> [T2] TOPCHIC 8KG 50ML
          smaller bottle, reused code; listed cost 5.00 -> 5.00
          from 1: 8.3333 -> 10.0000 per 100 ml (+20.0%)

    New (1)
      [T4] TOPCHIC 6CC 60ML (code reused)

    Discontinued (1)
      [T4] Topchic 7CC 60ml (code reused)
    """
  with_lists(was, now, () => expect_report(command, printed))
}

test "shades such as 7LB and 5L don't pair with the next one up" with scenarios {
  was = """
    code,description,cost,price
    L1,Lumina 7LB 60ml,4.00,8.00
    L2,Lumina 5L 2oz,4.00,8.00
    """
  now = """
    code,description,cost
    L1,LUMINA 8LB 60ML,4.00
    L2,LUMINA 6L 2OZ,4.00
    """
  printed = """
    2 items in the catalog and 2 in the price list: 0 paired, 0 uncertain, 2 new, 2 discontinued

    New (2)
      [L1] LUMINA 8LB 60ML (code reused)
      [L2] LUMINA 6L 2OZ (code reused)

    Discontinued (2)
      [L1] Lumina 7LB 60ml (code reused)
      [L2] Lumina 5L 2oz (code reused)
    """
  with_lists(was, now, () => expect_report(command, printed))
}

test "a size that's given twice, or stands alone, is no shade" with scenarios {
  was = """
    code,description,cost,price
    B1,Lift Bleach 1LB 454g,9.00,14.00
    H1,Hydra Shampoo 1L 33.8oz,9.00,14.00
    H2,Hydra Conditioner 5L,20.00,30.00
    H3,Hydra Mask 300ml,6.00,10.00
    """
  now = """
    code,description,cost
    B1,LIFT BLEACH 400G,9.00
    H1,HYDRA SHP 1000ML,9.00
    H2,HYDRA COND 4L,20.00
    H3,HYDRA MASK 360ML 20% FREE,6.00
    """
  printed = """
    4 items in the catalog and 4 in the price list: 4 paired, 0 uncertain, 0 new, 0 discontinued

    Hidden price rises (2)
      [B1] Lift Bleach 1LB 454g -> [B1] LIFT BLEACH 400G
          smaller bottle; listed cost 9.00 -> 9.00
          from 1: 1.9824 -> 2.2500 per 100 g (+13.5%)
      [H2] Hydra Conditioner 5L -> [H2] HYDRA COND 4L
          smaller bottle; listed cost 20.00 -> 20.00
          from 1: 0.4000 -> 0.5000 per 100 ml (+25.0%)
    """
  with_lists(was, now, () => expect_report(command, printed))
}

test "Pink doesn't pair with Hot Pink" with scenarios {
  was = """
    code,description,cost,price
    M1,Directions Pink 88ml,3.00,5.00
    """
  now = """
    code,description,cost
    M1,DIRECTIONS HOT PINK 88ML,3.30
    """
  printed = """
    1 item in the catalog and 1 in the price list: 0 paired, 0 uncertain, 1 new, 1 discontinued

    New (1)
      [M1] DIRECTIONS HOT PINK 88ML (code reused)

    Discontinued (1)
      [M1] Directions Pink 88ml (code reused)
    """
  with_lists(was, now, () => expect_report(command, printed))
}

test "a shared code doesn't put Poppy Red beside Pillarbox Red" with scenarios {
  was = """
    code,description,cost,price
    M2,Directions Poppy Red 88ml,3.00,5.00
    M3,Directions Plum 88ml,3.00,5.00
    """
  now = """
    code,description,cost
    M2,DIRECTIONS PILLARBOX RED 88ML,3.30
    M3,DIRECTIONS PLUM 88ML,3.30
    """
  printed = """
    2 items in the catalog and 2 in the price list: 1 paired, 0 uncertain, 1 new, 1 discontinued

    Other price rises (1)
      [M3] Directions Plum 88ml -> [M3] DIRECTIONS PLUM 88ML
          from 1: 3.4091 -> 3.7500 per 100 ml (+10.0%)

    New (1)
      [M2] DIRECTIONS PILLARBOX RED 88ML (code reused)

    Discontinued (1)
      [M2] Directions Poppy Red 88ml (code reused)
    """
  with_lists(was, now, () => expect_report(command, printed))
}

test "a percentage or a blank is accepted as a discount" with scenarios {
  was = """
    code,description,cost,6+,price
    H1,Hydra Shampoo 1L,9.00,8.10,14.00
    H2,Hydra Mask 500ml,8.00,,14.00
    """
  now = """
    code,description,cost,discount 6+
    H1,Hydra Shampoo 1L,9.00,5%
    H2,Hydra Mask 500ml,8.00,
    """
  printed = """
    2 items in the catalog and 2 in the price list: 2 paired, 0 uncertain, 0 new, 0 discontinued

    Hidden price rises (1)
      [H1] Hydra Shampoo 1L -> [H1] Hydra Shampoo 1L
          worse discount; listed cost 9.00 -> 9.00
          from 1: 0.9000 -> 0.9000 per 100 ml (0%)
          from 6: 0.8100 -> 0.8550 per 100 ml (+5.6%)
    """
  with_lists(was, now, () => expect_report(command, printed))
}

test "a bare number under a discount heading is refused" with scenarios {
  was = "code,description,cost,price\nH1,Hydra Shampoo 1L,9.00,14.00\n"
  now = "code,description,cost,discount 6+\nH1,Hydra Shampoo 1L,9.00,5\n"
  with_lists(was, now, () => {
    expect_refusal(command, [
      `new.csv: row 2: the discount from 6, "5", isn't a percentage such as 12.5%`,
    ])
  })
}

test "another product doesn't take over an item by adding a word" with scenarios {
  was = """
    code,description,cost,price
    W1,Wahl Super Taper Clipper,45.00,70.00
    H1,Hydra Shampoo 250ml,4.00,7.00
    H2,Hydra Shampoo 1L,9.00,14.00
    L1,Lumina Permanent 7.1 60ml,4.20,7.00
    """
  now = """
    code,description,cost
    W1,WAHL SUPER TAPER CLIPPER BLADE,12.00
    H1,HYDRA KIDS SHAMPOO 250ML,4.20
    H2,HYDRA KIDS SHAMPOO 1L,9.00
    L1,LUMINA DEMI PERMANENT 7.1 60ML,4.20
    """
  printed = """
    4 items in the catalog and 4 in the price list: 0 paired, 4 uncertain, 0 new, 0 discontinued

    Uncertain, so no price changes (4)
      [W1] Wahl Super Taper Clipper -> [W1] WAHL SUPER TAPER CLIPPER BLADE
          the range names are only alike
          from 1: 45.0000 -> 12.0000 per piece (-73.3%)
      [H1] Hydra Shampoo 250ml -> [H1] HYDRA KIDS SHAMPOO 250ML
          the range names are only alike; rise
          from 1: 1.6000 -> 1.6800 per 100 ml (+5.0%)
      [H2] Hydra Shampoo 1L -> [H2] HYDRA KIDS SHAMPOO 1L
          the range names are only alike
          from 1: 0.9000 -> 0.9000 per 100 ml (0%)
      [L1] Lumina Permanent 7.1 60ml -> [L1] LUMINA DEMI PERMANENT 7.1 60ML
          the range names are only alike
          from 1: 7.0000 -> 7.0000 per 100 ml (0%)
    """
  with_lists(was, now, () => expect_report(command, printed))
}

test "a dropped brand is borne out in another range, but one dropped word isn't" with scenarios {
  was = """
    code,description,cost,price
    E1,Wella EIMI Sugar Lift 150ml,6.00,10.00
    E2,Wella EIMI Ocean Spritz 150ml,6.00,10.00
    K1,Koleston Perfect 7/1 60ml,5.00,8.00
    H1,Hydra Professional Mask 500ml,8.00,14.00
    C1,Tail Comb Holder,2.00,4.00
    """
  now = """
    code,description,cost
    E1,EIMI SUGAR LIFT 150ML,6.00
    E2,EIMI OCEAN SPRITZ 125ML,6.00
    K1,KOL PERF 7/1 60ML,5.00
    H1,HYDRA MASK 500ML,8.00
    C1,TAIL COMB,1.50
    """
  printed = """
    5 items in the catalog and 5 in the price list: 4 paired, 1 uncertain, 0 new, 0 discontinued

    Hidden price rises (1)
      [E2] Wella EIMI Ocean Spritz 150ml -> [E2] EIMI OCEAN SPRITZ 125ML
          smaller bottle; listed cost 6.00 -> 6.00
          from 1: 4.0000 -> 4.8000 per 100 ml (+20.0%)

    Uncertain, so no price changes (1)
      [C1] Tail Comb Holder -> [C1] TAIL COMB
          the range names are only alike
          from 1: 2.0000 -> 1.5000 per piece (-25.0%)
    """
  with_lists(was, now, () => expect_report(command, printed))
}

test "pumps don't take over the bottles that they fit" with scenarios {
  was = """
    code,description,cost,price
    H1,Hydra Shampoo 1L,9.00,14.00
    H2,Hydra Conditioner 1L,10.00,15.00
    B1,Lift Bleach 500g,9.00,30.00
    """
  now = """
    code,description,cost
    P1,HYDRA SHAMPOO 1L PUMP,1.80
    P2,HYDRA CONDITIONER 1L PUMP,1.80
    B1,LIFT BLEACH 500G,18.00
    """
  printed = """
    3 items in the catalog and 3 in the price list: 1 paired, 2 uncertain, 0 new, 0 discontinued

    Uncertain, so no price changes (2)
      [H1] Hydra Shampoo 1L -> [P1] HYDRA SHAMPOO 1L PUMP
          the unit cost would double or halve
          from 1: 0.9000 -> 0.1800 per 100 ml (-80.0%)
      [H2] Hydra Conditioner 1L -> [P2] HYDRA CONDITIONER 1L PUMP
          the unit cost would double or halve
          from 1: 1.0000 -> 0.1800 per 100 ml (-82.0%)

    Other price rises (1)
      [B1] Lift Bleach 500g -> [B1] LIFT BLEACH 500G
          from 1: 1.8000 -> 3.6000 per 100 g (+100.0%)
    """
  with_lists(was, now, () => expect_report(command, printed))
}

test "a smaller case or box shows its rise" with scenarios {
  was = """
    code,description,cost,price
    H1,Hydra Shampoo 250ml 12/cs,36.00,60.00
    G1,Nitrile Gloves 100/bx,4.50,8.00
    L1,Lumina 7N 60ml 12/case,36.00,72.00
    """
  now = """
    code,description,cost
    H1,HYDRA SHAMPOO 250ML 10/CS,33.00
    G1,NITRILE GLOVES 90/BOX,4.50
    L1,LUMINA 7N 6 X 60ML,18.90
    """
  printed = """
    3 items in the catalog and 3 in the price list: 3 paired, 0 uncertain, 0 new, 0 discontinued

    Hidden price rises (3)
      [H1] Hydra Shampoo 250ml 12/cs -> [H1] HYDRA SHAMPOO 250ML 10/CS
          changed pack; listed cost 36.00 -> 33.00
          from 1: 1.2000 -> 1.3200 per 100 ml (+10.0%)
      [G1] Nitrile Gloves 100/bx -> [G1] NITRILE GLOVES 90/BOX
          changed pack; listed cost 4.50 -> 4.50
          from 1: 0.0450 -> 0.0500 per piece (+11.1%)
      [L1] Lumina 7N 60ml 12/case -> [L1] LUMINA 7N 6 X 60ML
          changed pack; listed cost 36.00 -> 18.90
          from 1: 5.0000 -> 5.2500 per 100 ml (+5.0%)
    """
  with_lists(was, now, () => expect_report(command, printed))
}

test "a shampoo's count before a slash or in brackets shows its rise" with scenarios {
  was = """
    code,description,cost,price
    H1,Hydra Shampoo 12/250ml,36.00,60.00
    H2,Hydra Conditioner 6/1L,48.00,84.00
    V1,Volta Shampoo 300ml (12),36.00,60.00
    V2,Volta Conditioner 12/10.1oz,48.00,84.00
    """
  now = """
    code,description,cost
    H1,HYDRA SHP 10/250ML,33.00
    H2,HYDRA COND 6 X 1000ML,48.00
    V1,VOLTA SHP 300ML (10),33.00
    V2,VOLTA COND 12/8.5OZ,48.00
    """
  printed = """
    4 items in the catalog and 4 in the price list: 4 paired, 0 uncertain, 0 new, 0 discontinued

    Hidden price rises (3)
      [H1] Hydra Shampoo 12/250ml -> [H1] HYDRA SHP 10/250ML
          changed pack; listed cost 36.00 -> 33.00
          from 1: 1.2000 -> 1.3200 per 100 ml (+10.0%)
      [V1] Volta Shampoo 300ml (12) -> [V1] VOLTA SHP 300ML (10)
          changed pack; listed cost 36.00 -> 33.00
          from 1: 1.0000 -> 1.1000 per 100 ml (+10.0%)
      [V2] Volta Conditioner 12/10.1oz -> [V2] VOLTA COND 12/8.5OZ
          smaller bottle; listed cost 48.00 -> 48.00
          from 1: 0.3960 -> 0.4706 per oz (+18.8%)
    """
  with_lists(was, now, () => expect_report(command, printed))
}

test "a shade or a strength before a slash is no pack count" with scenarios {
  was = """
    code,description,cost,price
    L1,Lumina 7/60ml,4.00,8.00
    T1,Tonal 7/CS 60ml,4.00,8.00
    X1,Oxy 20/1L,3.00,5.00
    P1,Plexa Shampoo No. 4/250ml,10.00,18.00
    """
  now = """
    code,description,cost
    L1,LUMINA 8/60ML,4.00
    T1,TONAL 8/CS 60ML,4.00
    X1,OXY 30/1L,3.00
    P1,PLEXA SHAMPOO NO. 5/250ML,10.00
    """
  printed = """
    4 items in the catalog and 4 in the price list: 0 paired, 0 uncertain, 4 new, 4 discontinued

    New (4)
      [L1] LUMINA 8/60ML (code reused)
      [T1] TONAL 8/CS 60ML (code reused)
      [X1] OXY 30/1L (code reused)
      [P1] PLEXA SHAMPOO NO. 5/250ML (code reused)

    Discontinued (4)
      [L1] Lumina 7/60ml (code reused)
      [T1] Tonal 7/CS 60ml (code reused)
      [X1] Oxy 20/1L (code reused)
      [P1] Plexa Shampoo No. 4/250ml (code reused)
    """
  with_lists(was, now, () => expect_report(command, printed))
}

test "a 0 under a quantity is no discount" with scenarios {
  was = """
    code,description,cost,6+,12+,price
    H1,Hydra Shampoo 1L,9.00,8.10,,14.00
    H2,Hydra Mask 500ml,8.00,0,0.00,14.00
    """
  now = """
    code,description,cost,6+,12+
    H1,Hydra Shampoo 1L,9.00,0,8.10
    H2,Hydra Mask 500ml,8.00,,0
    """
  printed = """
    2 items in the catalog and 2 in the price list: 2 paired, 0 uncertain, 0 new, 0 discontinued

    Hidden price rises (1)
      [H1] Hydra Shampoo 1L -> [H1] Hydra Shampoo 1L
          worse discount; listed cost 9.00 -> 9.00
          from 1: 0.9000 -> 0.9000 per 100 ml (0%)
          from 6: 0.8100 -> 0.9000 per 100 ml (+11.1%)
          from 12: 0.8100 -> 0.8100 per 100 ml (0%)
    """
  with_lists(was, now, () => expect_report(command, printed))
}

test "a cost that falls to 0 keeps its partner, and changes nothing" with scenarios {
  was = """
    code,description,cost,price
    H1,Hydra Mask 500ml,8.00,14.00
    S1,Lumina Swatch Book,0,
    """
  now = """
    code,description,cost
    H1,HYDRA MASK 500ML,0.00
    H2,HYDRA MASK 450ML,8.00
    S1,LUMINA SWATCH BOOK,0.00
    S2,WINDOW POSTER,0
    """
  printed = """
    2 items in the catalog and 4 in the price list: 1 paired, 1 uncertain, 2 new, 0 discontinued

    Uncertain, so no price changes (1)
      [H1] Hydra Mask 500ml -> [H1] HYDRA MASK 500ML
          the new cost is 0
          from 1: 1.6000 -> 0.0000 per 100 ml (-100.0%)

    New (2)
      [H2] HYDRA MASK 450ML
      [S2] WINDOW POSTER
    """
  with_lists(was, now, () => expect_report(command, printed))
}

// Also gives the update back as the decisions, which has to change nothing.
fn expect_decisions_followed(decided: Str, printed: Str) {
  write_file("decisions.csv", decided)
  expect_report(deciding, printed)
  expect_report("old.csv new.csv --out again.csv --decisions update.csv", printed)
  expect read_file("again.csv") == read_file("update.csv")
}

test "same makes a sure pair, with its rise and margin, and leaves the rest of its range"
    with scenarios {
  was = """
    code,description,cost,price
    E2,EIMI Super Set Finishing Spray 300ml,4.60,6.00
    L1,Lumina 7.1 60ml,4.00,7.00
    L2,Lumina 7.3 60ml,4.00,7.00
    """
  now = """
    code,description,cost
    E2,EIMI SUPER SET 250ML,4.90
    V1,VIVIDA 7.1 60ML,4.20
    V2,VIVIDA 7.3 60ML,4.20
    """
  decided = """
    status,old row,old description,new row,new description,Decision
    uncertain,2,EIMI Super Set Finishing Spray 300ml,2,EIMI SUPER SET 250ML,same
    uncertain,4,Lumina 7.1 60ml,4,VIVIDA 7.1 60ML,SAME
    uncertain,3,Lumina 7.3 60ml,3,VIVIDA 7.3 60ML,
    """
  printed = """
    3 items in the catalog and 3 in the price list: 2 paired, 1 uncertain, 0 new, 0 discontinued
    Decided by you: 2

    Hidden price rises (1)
      [E2] EIMI Super Set Finishing Spray 300ml -> [E2] EIMI SUPER SET 250ML
          smaller bottle; listed cost 4.60 -> 4.90
          from 1: 1.5333 -> 1.9600 per 100 ml (+27.8%)

    Margins below 20% (1)
      [E2] EIMI SUPER SET 250ML
          23.3% -> 18.3%; raise the price from 6.00 to 6.13

    Uncertain, so no price changes (1)
      [L2] Lumina 7.3 60ml -> [V2] VIVIDA 7.3 60ML
          the range may have been renamed; rise
          from 1: 6.6667 -> 7.0000 per 100 ml (+5.0%)

    Other price rises (1)
      [L1] Lumina 7.1 60ml -> [V1] VIVIDA 7.1 60ML
          from 1: 6.6667 -> 7.0000 per 100 ml (+5.0%)
    """
  with_lists(was, now, () => expect_decisions_followed(decided, printed))
}

test "different parts a pair, and discontinued leaves the partner uncertain" with scenarios {
  was = """
    code,description,cost,price
    W1,Wahl Super Taper Clipper,45.00,70.00
    H1,Hydra Shampoo 250ml,4.00,7.00
    L1,Lumina 7.1 60ml,4.00,7.00
    """
  now = """
    code,description,cost
    W1,WAHL SUPER TAPER CLIPPER CASE,12.00
    K1,HYDRA KIDS SHP 250ML,4.20
    L1,LUMINA 7.1 60ML,4.00
    """
  decided = """
    decision,old description,new description
    different,Wahl Super Taper Clipper,WAHL SUPER TAPER CLIPPER CASE
    discontinued,Hydra Shampoo 250ml,HYDRA KIDS SHP 250ML
    different,Lumina 7.1 60ml,HYDRA KIDS SHP 250ML
    """
  printed = """
    3 items in the catalog and 3 in the price list: 1 paired, 1 uncertain, 1 new, 2 discontinued
    Decided by you: 3

    Uncertain, so no price changes (1)
      [K1] HYDRA KIDS SHP 250ML (price list)
          a decision took its partner

    New (1)
      [W1] WAHL SUPER TAPER CLIPPER CASE (code reused)

    Discontinued (2)
      [W1] Wahl Super Taper Clipper (code reused)
      [H1] Hydra Shampoo 250ml
    """
  with_lists(was, now, () => expect_decisions_followed(decided, printed))
}

test "a row number chooses among items with one description" with scenarios {
  was = """
    code,description,cost,price
    H1,Hydra Mask 150ml,6.00,10.00
    """
  now = """
    code,description,cost
    N1,HYDRA MASK 150ML,6.30
    N2,HYDRA MASK 150ML,6.60
    N3,HYDRA MASK 150ML,6.90
    """
  decided = """
    decision,old description,new description,new row
    same,Hydra Mask 150ml,HYDRA MASK 150ML,3
    new,,HYDRA MASK 150ML,4
    """
  printed = """
    1 item in the catalog and 3 in the price list: 1 paired, 1 uncertain, 1 new, 0 discontinued
    Decided by you: 2

    Uncertain, so no price changes (1)
      [N1] HYDRA MASK 150ML (price list)
          a decision took its partner

    Other price rises (1)
      [H1] Hydra Mask 150ml -> [N2] HYDRA MASK 150ML
          from 1: 4.0000 -> 4.4000 per 100 ml (+10.0%)

    New (1)
      [N3] HYDRA MASK 150ML
    """
  with_lists(was, now, () => expect_decisions_followed(decided, printed))
}

test "same is refused for two shades, and for a cost that falls to 0" with scenarios {
  was = """
    code,description,cost,price
    H1,Hydra Shampoo 250ml,4.00,7.00
    L1,Lumina 7.1 60ml,4.00,7.00
    """
  now = """
    code,description,cost
    H1,HYDRA SHP 250ML,4.20
    L1,LUMINA 7.3 60ML,4.20
    """
  with_lists(was, now, () => {
    shampoo = "decision,old description,new description\nsame,Hydra Shampoo 250ml,HYDRA SHP 250ML\n"
    write_file("decisions.csv", "{shampoo}same,Lumina 7.1 60ml,LUMINA 7.3 60ML\n")
    expect_refusal(deciding, [
      "decisions.csv: row 3: the two are read as different shades or strengths",
    ])

    write_file("new.csv", "code,description,cost\nH1,HYDRA SHP 250ML,0\n")
    write_file("decisions.csv", shampoo)
    expect_refusal(deciding, ["decisions.csv: row 2: the cost would fall to 0"])
  })
}

test "decisions that can't be read are refused" with scenarios {
  with_lists(catalog, price_list, () => {
    expect_refusal(deciding, ["decisions.csv: no such file or folder"])
    write_file("decisions.csv", [0xa3])
    expect_refusal(deciding, ["decisions.csv: it isn't UTF-8 text, so save it as CSV UTF-8"])
  })
}

test "the decisions are never overwritten" with scenarios {
  with_lists(catalog, price_list, () => {
    decided =
      "decision,old description,new description\nsame,Hydra Shampoo 1L,Hydra Shampoo 900ml\n"
    write_file("decisions.csv", decided)
    out = each("decisions.csv", "./decisions.csv")
    expect_refusal("old.csv new.csv --out {out} --decisions decisions.csv", [
      "--out would overwrite decisions.csv",
    ])
    expect read_file("decisions.csv") == decided
  })
}

test "a file with no decisions says so" with scenarios {
  with_lists(catalog, price_list, () => {
    write_file("decisions.csv", "decision,old description,new description,remark\n")
    result = run_command(deciding)
    expect result.stdout.lines()[1] == "Decided by you: 0" and result.stderr == ""
  })
}

test "a read as corrects a count, a strength or a size" with scenarios {
  was = """
    code,description,cost,price
    N1,Neck Strips 5 Rolls,3.00,4.95
    T1,Touch Emulsion 1.9% 1L,6.10,9.25
    H1,Hydra Shampoo 33.8oz,9.00,14.00
    C1,Tail Comb,1.50,3.00
    """
  now = """
    code,description,cost
    N1,NECK STRIPS 4 ROLLS,3.20
    T9,TOUCH EMULSION 6 VOL 1L,6.40
    H1,HYDRA SHP 900ML,9.00
    C2,TAIL COMB HOLDER,2.00
    """
  decided = """
    decision,old description,new description,old read as,new read as
    same,Neck Strips 5 Rolls,NECK STRIPS 4 ROLLS,Neck Strips 5 pack,Neck Strips 4 pack
    same,Touch Emulsion 1.9% 1L,TOUCH EMULSION 6 VOL 1L,,Touch Emulsion 1.9% 1L
    same,Hydra Shampoo 33.8oz,HYDRA SHP 900ML,Hydra Shampoo 1L,
    different,Tail Comb,TAIL COMB HOLDER,,
    """
  printed = """
    4 items in the catalog and 4 in the price list: 3 paired, 0 uncertain, 1 new, 1 discontinued
    Decided by you: 5

    Hidden price rises (2)
      [N1] Neck Strips 5 Rolls -> [N1] NECK STRIPS 4 ROLLS
          changed pack; listed cost 3.00 -> 3.20
          from 1: 0.6000 -> 0.8000 per piece (+33.3%)
      [H1] Hydra Shampoo 33.8oz -> [H1] HYDRA SHP 900ML
          smaller bottle; listed cost 9.00 -> 9.00
          from 1: 0.9000 -> 1.0000 per 100 ml (+11.1%)

    Margins below 20% (1)
      [N1] NECK STRIPS 4 ROLLS
          39.3% -> 19.1%; raise the price from 3.96 to 4.00

    Other price rises (1)
      [T1] Touch Emulsion 1.9% 1L -> [T9] TOUCH EMULSION 6 VOL 1L
          from 1: 0.6100 -> 0.6400 per 100 ml (+4.9%)

    New (1)
      [C2] TAIL COMB HOLDER

    Discontinued (1)
      [C1] Tail Comb
    """
  with_lists(was, now, () => expect_decisions_followed(decided, printed))
}

test "a read as takes the place of the columns too, but the real description is shown"
    with scenarios {
  was = "code,description,cost,price,range,shade,strength,size,pack\nA,Gel,6,12,Volta,7,6%,1kg,2"
  now = "code,description,cost\nB,Hydra Gel 3 x 100ml,6"
  decided = "decision,old description,new description,old read as\nsame,Gel,Hydra Gel 3 x 100ml,Gel 4 x 100ml"
  printed = """
    1 item in the catalog and 1 in the price list: 1 paired, 0 uncertain, 0 new, 0 discontinued
    Decided by you: 1

    Hidden price rises (1)
      [A] Gel -> [B] Hydra Gel 3 x 100ml
          changed pack; listed cost 6.00 -> 6.00
          from 1: 1.5000 -> 2.0000 per 100 ml (+33.3%)
    """
  with_lists(was, now, () => expect_decisions_followed(decided, printed))
}

const raising = "{command} --raise-prices"

// Each row's notes, price, margin and suggested price.
fn update_prices() -> List<Text> {
  rows = csv.rows(read_file("update.csv") else panic("it exists"), ',')
  at = rows[0].find("price") else panic("it has prices")
  rows[1..].map(row => "{row[1]},{row[at]},{row[at + 1]},{row[at + 3]}")
}

test "a raised price is in the update, which can be the next catalog" with scenarios {
  was = """
    code,description,cost,price
    H1,Hydra Shampoo 1L,6.00,8.00
    H2,Hydra Mask 250ml,4.00,8.00
    """
  now = """
    code,description,cost
    H1,HYDRA SHAMPOO 1L,7.00
    H2,HYDRA MASK 250ML,4.00
    """
  printed = """
    2 items in the catalog and 2 in the price list: 2 paired, 0 uncertain, 0 new, 0 discontinued
    Prices raised: 1

    Margins below 20% (1)
      [H1] HYDRA SHAMPOO 1L
          25.0% -> 12.5%; price raised from 8.00 to 8.75

    Other price rises (1)
      [H1] Hydra Shampoo 1L -> [H1] HYDRA SHAMPOO 1L
          from 1: 0.6000 -> 0.7000 per 100 ml (+16.7%)
    """
  printed_next = """
    2 items in the catalog and 2 in the price list: 2 paired, 0 uncertain, 0 new, 0 discontinued

    Margins below 60% (2)
      [H1] HYDRA SHAMPOO 1L
          20.0% -> 20.0%, already thin; raise the price from 8.75 to 17.50
      [H2] HYDRA MASK 250ML
          50.0% -> 50.0%, already thin; raise the price from 8.00 to 10.00
    """
  with_lists(was, now, () => {
    expect_report(raising, printed)
    expect update_prices()
      == ["rise | thin margin | price raised from 8.00,8.75,20.0%,8.75", ",8.00,50.0%,"]
    next = run_command("update.csv new.csv --out next.csv --min-margin 60")
    expect next.exit_code == 0 and next.stdout == "{printed_next}\n"
  })
}

test "a margin that was thin already is raised, and one at the minimum isn't" with scenarios {
  was = """
    code,description,cost,cost 6+,price
    L1,Lumina 7.1 60ml,5.00,4.50,6.25
    L2,Lumina 8.1 60ml,6.00,5.40,8.00
    """
  now = """
    code,description,cost,6+
    L1,LUMINA 7/1 60ML,5.00,10%
    L2,LUMINA 8/1 60ML,6.00,10%
    """
  printed = """
    2 items in the catalog and 2 in the price list: 2 paired, 0 uncertain, 0 new, 0 discontinued
    Prices raised: 1

    Margins below 25% (1)
      [L1] LUMINA 7/1 60ML
          20.0% -> 20.0%, already thin; price raised from 6.25 to 6.67
    """
  with_lists(was, now, () => {
    expect_report("{raising} --min-margin 25", printed)
    expect update_prices()
      == ["thin margin, as before | price raised from 6.25,6.67,25.0%,6.67", ",8.00,25.0%,"]
  })
}

test "a price is raised from what it would be for the new pack" with scenarios {
  was = """
    code,description,cost,price
    H3,Hydra Conditioner 12 x 250ml,24.00,36.00
    """
  now = """
    code,description,cost
    H3,HYDRA COND 6 X 250ML,15.00
    """
  printed = """
    1 item in the catalog and 1 in the price list: 1 paired, 0 uncertain, 0 new, 0 discontinued
    Prices raised: 1

    Hidden price rises (1)
      [H3] Hydra Conditioner 12 x 250ml -> [H3] HYDRA COND 6 X 250ML
          changed pack; listed cost 24.00 -> 15.00
          from 1: 0.8000 -> 1.0000 per 100 ml (+25.0%)

    Margins below 20% (1)
      [H3] HYDRA COND 6 X 250ML
          33.3% -> 16.6%; price raised from 18.00 to 18.75
    """
  with_lists(was, now, () => {
    expect_report(raising, printed)
    expect update_prices()
      == ["hidden rise (changed pack) | thin margin | price raised from 18.00,18.75,20.0%,18.75"]
  })
}

// The update has to be just what it is without the option.
fn expect_none_raised(printed: Str) {
  expect_report(raising, printed)
  expect run_command("old.csv new.csv --out plain.csv").exit_code == 0
  expect read_file("update.csv") == read_file("plain.csv")
}

test "no price is raised if it's discontinued, 0, blank or would be over a billion" with scenarios {
  was = """
    code,description,cost,price
    L1,Lumina 7.1 60ml,4.50,5.00
    S1,Hydra Shampoo 30ml,0.40,0
    H2,Hydra Mask 250ml,4.00,
    X1,Aurum Serum 50ml,900000000,1000000000
    """
  now = """
    code,description,cost
    S1,HYDRA SHAMPOO 30ML,0.40
    H2,HYDRA MASK 250ML,4.00
    X1,AURUM SERUM 50ML,900000000
    L9,LUMINA 9.3 60ML,4.50
    """
  printed = """
    4 items in the catalog and 4 in the price list: 3 paired, 0 uncertain, 1 new, 1 discontinued
    Prices raised: 0

    Margins below 20% (3)
      [L1] Lumina 7.1 60ml
          10.0% -> 10.0%, already thin; raise the price from 5.00 to 5.63
      [S1] HYDRA SHAMPOO 30ML
          none -> none, already thin; raise the price from 0.00 to 0.50
      [X1] AURUM SERUM 50ML
          10.0% -> 10.0%, already thin; raise the price from 1000000000.00 to 1125000000.00

    New (1)
      [L9] LUMINA 9.3 60ML

    Discontinued (1)
      [L1] Lumina 7.1 60ml
    """
  with_lists(was, now, () => expect_none_raised(printed))
}

test "an uncertain pair's price isn't raised" with scenarios {
  was = "code,description,cost,price\nA,Gel 1L,7,8"
  now = "code,description,cost\nA,Gel 1kg,9"
  printed = """
    1 item in the catalog and 1 in the price list: 0 paired, 1 uncertain, 0 new, 0 discontinued
    Prices raised: 0

    Margins below 20% (1)
      [A] Gel 1L
          12.5% -> 12.5%, already thin; raise the price from 8.00 to 8.75

    Uncertain, so no price changes (1)
      [A] Gel 1L -> [A] Gel 1kg
          the sizes aren't in the same measure; thin margin, as before
    """
  with_lists(was, now, () => expect_none_raised(printed))
}

test "a decided pair is raised, and an update given back needs the option again" with scenarios {
  was = """
    code,description,cost,price
    H1,Hydra Shampoo 500ml,5.00,8.00
    """
  now = """
    code,description,cost
    V9,VELVET WASH 500ML,6.50
    """
  decided = """
    decision,old description,new description
    same,Hydra Shampoo 500ml,VELVET WASH 500ML
    """
  printed = """
    1 item in the catalog and 1 in the price list: 1 paired, 0 uncertain, 0 new, 0 discontinued
    Decided by you: 1
    Prices raised: 1

    Margins below 20% (1)
      [V9] VELVET WASH 500ML
          37.5% -> 18.7%; price raised from 8.00 to 8.13

    Other price rises (1)
      [H1] Hydra Shampoo 500ml -> [V9] VELVET WASH 500ML
          from 1: 1.0000 -> 1.3000 per 100 ml (+30.0%)
    """
  printed_without = """
    1 item in the catalog and 1 in the price list: 1 paired, 0 uncertain, 0 new, 0 discontinued
    Decided by you: 1

    Margins below 20% (1)
      [V9] VELVET WASH 500ML
          37.5% -> 18.7%; raise the price from 8.00 to 8.13

    Other price rises (1)
      [H1] Hydra Shampoo 500ml -> [V9] VELVET WASH 500ML
          from 1: 1.0000 -> 1.3000 per 100 ml (+30.0%)
    """
  with_lists(was, now, () => {
    write_file("decisions.csv", decided)
    expect_report("{deciding} --raise-prices", printed)
    again = "old.csv new.csv --out again.csv --decisions update.csv"
    expect_report(again, printed_without)
    expect_report("{again} --raise-prices", printed)
    expect read_file("again.csv") == read_file("update.csv")
  })
}

test "items that differ only in X-Large or Case pair with themselves" with scenarios {
  was = """
    code,description,cost,price
    G1,Nitrile Gloves Large 100pk,6.00,10.00
    G2,Nitrile Gloves X-Large 100pk,6.50,11.00
    C1,Pro Clipper,60.00,90.00
    C2,Pro Clipper Case,6.00,10.00
    """
  now = """
    code,description,cost
    G2,Nitrile Gloves Large 100pk,6.00
    G3,Nitrile Gloves X-Large 100pk,6.50
    C4,PRO CLIPPER CASE,6.00
    C3,PRO CLIPPER,63.00
    """
  printed = """
    4 items in the catalog and 4 in the price list: 4 paired, 0 uncertain, 0 new, 0 discontinued

    Other price rises (1)
      [C1] Pro Clipper -> [C3] PRO CLIPPER
          from 1: 60.0000 -> 63.0000 per piece (+5.0%)
    """
  with_lists(was, now, () => expect_report(command, printed))
}

test "swapped codes don't cross a developer with a cream developer" with scenarios {
  was = """
    code,description,cost,price
    D1,Oxy Cream Developer 20 vol 1L,6.00,10.00
    D2,Oxy Developer 20 vol 1L,3.00,5.00
    """
  now = """
    code,description,cost
    D1,OXY DEVELOPER 6% 900ML,3.00
    D2,OXY DEVELOPER CREAM 6% 900ML,6.00
    """
  printed = """
    2 items in the catalog and 2 in the price list: 2 paired, 0 uncertain, 0 new, 0 discontinued

    Hidden price rises (2)
      [D1] Oxy Cream Developer 20 vol 1L -> [D2] OXY DEVELOPER CREAM 6% 900ML
          smaller bottle, reused code; listed cost 6.00 -> 6.00
          from 1: 0.6000 -> 0.6667 per 100 ml (+11.1%)
      [D2] Oxy Developer 20 vol 1L -> [D1] OXY DEVELOPER 6% 900ML
          smaller bottle, reused code; listed cost 3.00 -> 3.00
          from 1: 0.3000 -> 0.3333 per 100 ml (+11.1%)
    """
  with_lists(was, now, () => expect_report(command, printed))
}

test "one polish shade in two kinds doesn't take another's place" with scenarios {
  was = """
    code,description,cost,price
    P1,Luxe Polish Flamingo 15ml,3.00,6.00
    P2,Luxe Gel Polish Flamingo 15ml,6.00,12.00
    P3,Luxe Polish Sun 15ml,3.00,6.00
    P4,Luxe Gel Polish Sun 15ml,6.00,12.00
    S1,Satin Polish Pink 15ml,2.00,4.00
    S2,Satin Polish Red 15ml,2.00,4.00
    S3,Satin Polish Plum 15ml,2.00,4.00
    """
  now = """
    code,description,cost
    P1,Luxe Polish Midnight 15ml,3.30
    P2,Luxe Gel Polish Midnight 15ml,6.60
    P5,Luxe Polish Sunset 15ml,3.00
    P6,Luxe Gel Polish Sunset 15ml,6.00
    S1,Glam Polish Pink 15ml,2.00
    S2,Glam Polish Red 15ml,2.00
    S3,Glam Polish Plum 15ml,2.00
    """
  printed = """
    7 items in the catalog and 7 in the price list: 3 paired, 0 uncertain, 4 new, 4 discontinued

    Renamed ranges (1)
      "satin" -> "glam" (3 items)

    New (4)
      [P1] Luxe Polish Midnight 15ml (code reused)
      [P2] Luxe Gel Polish Midnight 15ml (code reused)
      [P5] Luxe Polish Sunset 15ml
      [P6] Luxe Gel Polish Sunset 15ml

    Discontinued (4)
      [P1] Luxe Polish Flamingo 15ml (code reused)
      [P2] Luxe Gel Polish Flamingo 15ml (code reused)
      [P3] Luxe Polish Sun 15ml
      [P4] Luxe Gel Polish Sun 15ml
    """
  with_lists(was, now, () => expect_report(command, printed))
}

test "a strength or a number before Litre or Gallon isn't the size" with scenarios {
  was = """
    code,description,cost,price
    D1,Oxy Developer Volume 20 Litre,4.00,8.00
    D2,Lift Developer V30 Gallon,12.00,20.00
    F1,Fix Spray Hold 3 Litre,4.00,8.00
    K1,Curl Perm No. 2 Litre,4.00,8.00
    """
  now = """
    code,description,cost
    D1,Oxy Developer Volume 30 Litre,4.40
    D2,Lift Developer V40 Gallon,12.00
    F1,Fix Spray Hold 4 Litre,4.40
    K1,Curl Perm No. 3 Litre,4.40
    """
  printed = """
    4 items in the catalog and 4 in the price list: 0 paired, 0 uncertain, 4 new, 4 discontinued

    New (4)
      [D1] Oxy Developer Volume 30 Litre (code reused)
      [D2] Lift Developer V40 Gallon (code reused)
      [F1] Fix Spray Hold 4 Litre (code reused)
      [K1] Curl Perm No. 3 Litre (code reused)

    Discontinued (4)
      [D1] Oxy Developer Volume 20 Litre (code reused)
      [D2] Lift Developer V30 Gallon (code reused)
      [F1] Fix Spray Hold 3 Litre (code reused)
      [K1] Curl Perm No. 2 Litre (code reused)
    """
  with_lists(was, now, () => expect_report(command, printed))
}

test "Volume 20 Litre is one liter only on a developer, and Firm Hold 5 Litre is five"
    with scenarios {
  was = """
    code,description,cost,price
    D1,Oxy Developer Volume 20 Litre,4.50,8.00
    H1,Hydra Shampoo Volume 10 Litre,30.00,50.00
    F1,Fix Gel Firm Hold 5 Litre,20.00,35.00
    """
  now = """
    code,description,cost
    D1,OXY DEVELOPER 6% 900ML,4.50
    H1,HYDRA VOLUME SHAMPOO 10L,30.00
    F1,FIX GEL FIRM HOLD 5L,20.00
    """
  printed = """
    3 items in the catalog and 3 in the price list: 3 paired, 0 uncertain, 0 new, 0 discontinued

    Hidden price rises (1)
      [D1] Oxy Developer Volume 20 Litre -> [D1] OXY DEVELOPER 6% 900ML
          smaller bottle; listed cost 4.50 -> 4.50
          from 1: 0.4500 -> 0.5000 per 100 ml (+11.1%)
    """
  with_lists(was, now, () => expect_report(command, printed))
}

test "505G beside ounces is a shade, and a size column may contradict in ounces" with scenarios {
  was = """
    code,description,cost,price,size
    S1,SoColor 505G 3oz,4.00,8.00,
    S2,SoColor 506G 3oz,4.00,8.00,
    H1,Hydra Shampoo 300ml,4.00,8.00,10 oz
    B1,Lift Bleach 500G 17.6oz,9.00,15.00,
    F1,Fix Spray 400ml 9.1oz,5.00,9.00,
    """
  now = """
    code,description,cost,size
    S1,SoColor 505G 2oz,4.00,
    S2,SoColor 507G 3oz,4.00,
    H1,Hydra Shampoo 300ml,4.00,8 oz
    B1,LIFT BLEACH 500G,9.00,
    F1,FIX SPRAY 400ML,5.00,
    """
  printed = """
    5 items in the catalog and 5 in the price list: 3 paired, 1 uncertain, 1 new, 1 discontinued

    Hidden price rises (1)
      [S1] SoColor 505G 3oz -> [S1] SoColor 505G 2oz
          smaller bottle; listed cost 4.00 -> 4.00
          from 1: 1.3333 -> 2.0000 per oz (+50.0%)

    Uncertain, so no price changes (1)
      [H1] Hydra Shampoo 300ml -> [H1] Hydra Shampoo 300ml
          the size or pack count is unclear

    New (1)
      [S2] SoColor 507G 3oz (code reused)

    Discontinued (1)
      [S2] SoColor 506G 3oz (code reused)
    """
  with_lists(was, now, () => expect_report(command, printed))
}

test "another year's price is ignored with a warning, and raises nothing" with scenarios {
  was = """
    code,description,cost,cost 6+,price
    H1,Hydra Shampoo 250ml,4.00,3.60,5.00
    H2,Hydra Mask 250ml,5.00,4.50,9.00
    """
  now = """
    code,description,price,price@6,price 2026
    H1,Hydra Shampoo 250ml,4.00,3.60,4.80
    H2,Hydra Mask 250ml,5.50,4.95,5.00
    """
  printed = """
    2 items in the catalog and 2 in the price list: 2 paired, 0 uncertain, 0 new, 0 discontinued
    Prices raised: 0

    Other price rises (1)
      [H2] Hydra Mask 250ml -> [H2] Hydra Mask 250ml
          from 1: 2.0000 -> 2.2000 per 100 ml (+10.0%)
          from 6: 1.8000 -> 1.9800 per 100 ml (+10.0%)
    """
  with_lists(was, now, () => {
    expect_report(raising, printed, warnings: ["new.csv: ignored columns: price 2026"])
    expect read_file("update.csv") is some(update) and not update.contains("2026")
  })
}

test "UK after the size isn't a tone, but N is" with scenarios {
  was = """
    code,description,cost,price
    L1,Lumina 7N 60ml UK,4.00,8.00
    L2,Lumina 8 60ml N,4.00,8.00
    """
  now = """
    code,description,cost
    L1,LUMINA 7N 50ML,4.00
    L2,LUMINA 8 60ML A,4.00
    """
  printed = """
    2 items in the catalog and 2 in the price list: 1 paired, 0 uncertain, 1 new, 1 discontinued

    Hidden price rises (1)
      [L1] Lumina 7N 60ml UK -> [L1] LUMINA 7N 50ML
          smaller bottle; listed cost 4.00 -> 4.00
          from 1: 6.6667 -> 8.0000 per 100 ml (+20.0%)

    New (1)
      [L2] LUMINA 8 60ML A (code reused)

    Discontinued (1)
      [L2] Lumina 8 60ml N (code reused)
    """
  with_lists(was, now, () => expect_report(command, printed))
}
