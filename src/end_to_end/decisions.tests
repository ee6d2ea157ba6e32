// What --decisions makes of the pairing.
import server/scenarios { read_file, run_command, write_file }
import ./runs { deciding, expect_refusal, expect_report, with_lists }

// Also gives the update back as the decisions, which has to change nothing.
fn expect_decisions_followed(decided: Str, printed: Str) {
  write_file("decisions.csv", decided)
  expect_report(deciding, printed)
  expect_report("old.csv new.csv --out again.csv --decisions update.csv", printed)
  expect read_file("again.csv") == read_file("update.csv")
}

test "same makes a sure pair, with its rise and margin, and leaves the rest of its range"
    with scenarios {
  was = """
    code,description,cost,price
    E2,EIMI Super Set Finishing Spray 300ml,4.60,6.00
    L1,Lumina 7.1 60ml,4.00,7.00
    L2,Lumina 7.3 60ml,4.00,7.00
    """
  now = """
    code,description,cost
    E2,EIMI SUPER SET 250ML,4.90
    V1,VIVIDA 7.1 60ML,4.20
    V2,VIVIDA 7.3 60ML,4.20
    """
  decided = """
    status,old row,old description,new row,new description,Decision
    uncertain,2,EIMI Super Set Finishing Spray 300ml,2,EIMI SUPER SET 250ML,same
    uncertain,4,Lumina 7.1 60ml,4,VIVIDA 7.1 60ML,SAME
    uncertain,3,Lumina 7.3 60ml,3,VIVIDA 7.3 60ML,
    """
  printed = """
    3 items in the catalog and 3 in the price list: 2 paired, 1 uncertain, 0 new, 0 discontinued
    Decided by you: 2

    Hidden price rises (1)
      [E2] EIMI Super Set Finishing Spray 300ml -> [E2] EIMI SUPER SET 250ML
          smaller bottle; listed cost 4.60 -> 4.90
          from 1: 1.5333 -> 1.9600 per 100 ml (+27.8%)

    Margins below 20% (1)
      [E2] EIMI SUPER SET 250ML
          23.3% -> 18.3%; raise the price from 6.00 to 6.13

    Uncertain, so no price changes (1)
      [L2] Lumina 7.3 60ml -> [V2] VIVIDA 7.3 60ML
          the range may have been renamed; rise
          from 1: 6.6667 -> 7.0000 per 100 ml (+5.0%)

    Other price rises (1)
      [L1] Lumina 7.1 60ml -> [V1] VIVIDA 7.1 60ML
          from 1: 6.6667 -> 7.0000 per 100 ml (+5.0%)
    """
  with_lists(was, now, () => expect_decisions_followed(decided, printed))
}

const example_catalog: Str = embed "../../examples/catalog.csv"
const example_list: Str = embed "../../examples/price-list.csv"
const example_decisions: Str = embed "../../examples/decisions.csv"

test "the decision in README.md's example pairs the bleach" with scenarios {
  with_lists(example_catalog, example_list, () => {
    write_file("decisions.csv", example_decisions)
    expect run_command(deciding).stdout.contains("9 paired, 0 uncertain, 2 new, 1 discontinued")
  })
}

test "different parts a pair, and discontinued leaves the partner uncertain" with scenarios {
  was = """
    code,description,cost,price
    W1,Wahl Super Taper Clipper,45.00,70.00
    H1,Hydra Shampoo 250ml,4.00,7.00
    L1,Lumina 7.1 60ml,4.00,7.00
    """
  now = """
    code,description,cost
    W1,WAHL SUPER TAPER CLIPPER CASE,12.00
    K1,HYDRA KIDS SHP 250ML,4.20
    L1,LUMINA 7.1 60ML,4.00
    """
  decided = """
    decision,old description,new description
    different,Wahl Super Taper Clipper,WAHL SUPER TAPER CLIPPER CASE
    discontinued,Hydra Shampoo 250ml,HYDRA KIDS SHP 250ML
    different,Lumina 7.1 60ml,HYDRA KIDS SHP 250ML
    """
  printed = """
    3 items in the catalog and 3 in the price list: 1 paired, 1 uncertain, 1 new, 2 discontinued
    Decided by you: 3

    Uncertain, so no price changes (1)
      [K1] HYDRA KIDS SHP 250ML (price list)
          a decision took its partner

    New (1)
      [W1] WAHL SUPER TAPER CLIPPER CASE (code reused)

    Discontinued (2)
      [W1] Wahl Super Taper Clipper (code reused)
      [H1] Hydra Shampoo 250ml
    """
  with_lists(was, now, () => expect_decisions_followed(decided, printed))
}

test "a row number chooses among items with one description" with scenarios {
  was = """
    code,description,cost,price
    H1,Hydra Mask 150ml,6.00,10.00
    """
  now = """
    code,description,cost
    N1,HYDRA MASK 150ML,6.30
    N2,HYDRA MASK 150ML,6.60
    N3,HYDRA MASK 150ML,6.90
    """
  decided = """
    decision,old description,new description,new row
    same,Hydra Mask 150ml,HYDRA MASK 150ML,3
    new,,HYDRA MASK 150ML,4
    """
  printed = """
    1 item in the catalog and 3 in the price list: 1 paired, 1 uncertain, 1 new, 0 discontinued
    Decided by you: 2

    Uncertain, so no price changes (1)
      [N1] HYDRA MASK 150ML (price list)
          a decision took its partner

    Other price rises (1)
      [H1] Hydra Mask 150ml -> [N2] HYDRA MASK 150ML
          from 1: 4.0000 -> 4.4000 per 100 ml (+10.0%)

    New (1)
      [N3] HYDRA MASK 150ML
    """
  with_lists(was, now, () => expect_decisions_followed(decided, printed))
}

test "a read as corrects a count, a strength or a size" with scenarios {
  was = """
    code,description,cost,price
    N1,Neck Strips 5 Rolls,3.00,4.95
    T1,Touch Emulsion 1.9% 1L,6.10,9.25
    H1,Hydra Shampoo 33.8oz,9.00,14.00
    C1,Tail Comb,1.50,3.00
    """
  now = """
    code,description,cost
    N1,NECK STRIPS 4 ROLLS,3.20
    T9,TOUCH EMULSION 6 VOL 1L,6.40
    H1,HYDRA SHP 900ML,9.00
    C2,TAIL COMB HOLDER,2.00
    """
  decided = """
    decision,old description,new description,old read as,new read as
    same,Neck Strips 5 Rolls,NECK STRIPS 4 ROLLS,Neck Strips 5 pack,Neck Strips 4 pack
    same,Touch Emulsion 1.9% 1L,TOUCH EMULSION 6 VOL 1L,,Touch Emulsion 1.9% 1L
    same,Hydra Shampoo 33.8oz,HYDRA SHP 900ML,Hydra Shampoo 1L,
    different,Tail Comb,TAIL COMB HOLDER,,
    """
  printed = """
    4 items in the catalog and 4 in the price list: 3 paired, 0 uncertain, 1 new, 1 discontinued
    Decided by you: 5

    Hidden price rises (2)
      [N1] Neck Strips 5 Rolls -> [N1] NECK STRIPS 4 ROLLS
          changed pack; listed cost 3.00 -> 3.20
          from 1: 0.6000 -> 0.8000 per piece (+33.3%)
      [H1] Hydra Shampoo 33.8oz -> [H1] HYDRA SHP 900ML
          smaller bottle; listed cost 9.00 -> 9.00
          from 1: 0.9000 -> 1.0000 per 100 ml (+11.1%)

    Margins below 20% (1)
      [N1] NECK STRIPS 4 ROLLS
          39.3% -> 19.1%; raise the price from 3.96 to 4.00

    Other price rises (1)
      [T1] Touch Emulsion 1.9% 1L -> [T9] TOUCH EMULSION 6 VOL 1L
          from 1: 0.6100 -> 0.6400 per 100 ml (+4.9%)

    New (1)
      [C2] TAIL COMB HOLDER

    Discontinued (1)
      [C1] Tail Comb
    """
  with_lists(was, now, () => expect_decisions_followed(decided, printed))
}

test "a read as takes the place of the columns too, but the real description is shown"
    with scenarios {
  was = "code,description,cost,price,range,shade,strength,size,pack\nA,Gel,6,12,Volta,7,6%,1kg,2"
  now = "code,description,cost\nB,Hydra Gel 3 x 100ml,6"
  decided = "decision,old description,new description,old read as\nsame,Gel,Hydra Gel 3 x 100ml,Gel 4 x 100ml"
  printed = """
    1 item in the catalog and 1 in the price list: 1 paired, 0 uncertain, 0 new, 0 discontinued
    Decided by you: 1

    Hidden price rises (1)
      [A] Gel -> [B] Hydra Gel 3 x 100ml
          changed pack; listed cost 6.00 -> 6.00
          from 1: 1.5000 -> 2.0000 per 100 ml (+33.3%)
    """
  with_lists(was, now, () => expect_decisions_followed(decided, printed))
}

test "same is refused for two shades, and for a cost that falls to 0" with scenarios {
  was = """
    code,description,cost,price
    H1,Hydra Shampoo 250ml,4.00,7.00
    L1,Lumina 7.1 60ml,4.00,7.00
    """
  now = """
    code,description,cost
    H1,HYDRA SHP 250ML,4.20
    L1,LUMINA 7.3 60ML,4.20
    """
  with_lists(was, now, () => {
    shampoo = "decision,old description,new description\nsame,Hydra Shampoo 250ml,HYDRA SHP 250ML\n"
    write_file("decisions.csv", "{shampoo}same,Lumina 7.1 60ml,LUMINA 7.3 60ML\n")
    expect_refusal(deciding, [
      "decisions.csv: row 3: the two are read as different shades or strengths",
    ])

    write_file("new.csv", "code,description,cost\nH1,HYDRA SHP 250ML,0\n")
    write_file("decisions.csv", shampoo)
    expect_refusal(deciding, ["decisions.csv: row 2: the cost would fall to 0"])
  })
}

test "an item in two decisions is refused" with scenarios {
  was = "code,description,cost,price\nA,Tail Comb,1.00,2.00\n"
  now = "code,description,cost\nA,TAIL COMB,1.10\n"
  decided = """
    decision,old description,new description
    same,Tail Comb,TAIL COMB
    discontinued,Tail Comb,
    """
  with_lists(was, now, () => {
    write_file("decisions.csv", decided)
    expect_refusal(deciding, [
      "decisions.csv: row 2: the old item is also decided in row 3",
      "decisions.csv: row 3: the old item is also decided in row 2",
    ])
  })
}
