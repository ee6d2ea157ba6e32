// How costs and discounts are read and compared, as the report shows it.
import server/scenarios { read_file }
import ./runs { command, expect_refusal, expect_report, with_lists }

test "a percentage or a blank is accepted as a discount" with scenarios {
  was = """
    code,description,cost,6+,price
    H1,Hydra Shampoo 1L,9.00,8.10,14.00
    H2,Hydra Mask 500ml,8.00,,14.00
    """
  now = """
    code,description,cost,discount 6+
    H1,Hydra Shampoo 1L,9.00,5%
    H2,Hydra Mask 500ml,8.00,
    """
  printed = """
    2 items in the catalog and 2 in the price list: 2 paired, 0 uncertain, 0 new, 0 discontinued

    Hidden price rises (1)
      [H1] Hydra Shampoo 1L -> [H1] Hydra Shampoo 1L
          worse discount; listed cost 9.00 -> 9.00
          from 1: 0.9000 -> 0.9000 per 100 ml (0%)
          from 6: 0.8100 -> 0.8550 per 100 ml (+5.6%)
    """
  with_lists(was, now, () => expect_report(command, printed))
}

test "a bare number under a discount heading is refused" with scenarios {
  was = "code,description,cost,price\nH1,Hydra Shampoo 1L,9.00,14.00\n"
  now = "code,description,cost,discount 6+\nH1,Hydra Shampoo 1L,9.00,5\n"
  with_lists(was, now, () => {
    expect_refusal(command, [
      `new.csv: row 2: the discount from 6, "5", isn't a percentage such as 12.5%`,
    ])
  })
}

test "a 0 under a quantity is no discount" with scenarios {
  was = """
    code,description,cost,6+,12+,price
    H1,Hydra Shampoo 1L,9.00,8.10,,14.00
    H2,Hydra Mask 500ml,8.00,0,0.00,14.00
    """
  now = """
    code,description,cost,6+,12+
    H1,Hydra Shampoo 1L,9.00,0,8.10
    H2,Hydra Mask 500ml,8.00,,0
    """
  printed = """
    2 items in the catalog and 2 in the price list: 2 paired, 0 uncertain, 0 new, 0 discontinued

    Hidden price rises (1)
      [H1] Hydra Shampoo 1L -> [H1] Hydra Shampoo 1L
          worse discount; listed cost 9.00 -> 9.00
          from 1: 0.9000 -> 0.9000 per 100 ml (0%)
          from 6: 0.8100 -> 0.9000 per 100 ml (+11.1%)
          from 12: 0.8100 -> 0.8100 per 100 ml (0%)
    """
  with_lists(was, now, () => expect_report(command, printed))
}

test "another year's price is ignored with a warning, and raises nothing" with scenarios {
  was = """
    code,description,cost,cost 6+,price
    H1,Hydra Shampoo 250ml,4.00,3.60,5.00
    H2,Hydra Mask 250ml,5.00,4.50,9.00
    """
  now = """
    code,description,price,price@6,price 2026
    H1,Hydra Shampoo 250ml,4.00,3.60,4.80
    H2,Hydra Mask 250ml,5.50,4.95,5.00
    """
  printed = """
    2 items in the catalog and 2 in the price list: 2 paired, 0 uncertain, 0 new, 0 discontinued
    Prices raised: 0

    Other price rises (1)
      [H2] Hydra Mask 250ml -> [H2] Hydra Mask 250ml
          from 1: 2.0000 -> 2.2000 per 100 ml (+10.0%)
          from 6: 1.8000 -> 1.9800 per 100 ml (+10.0%)
    """
  with_lists(was, now, () => {
    expect_report("{command} --raise-prices", printed, warnings: [
      "new.csv: ignored columns: price 2026",
    ])
    expect read_file("update.csv") is some(update) and not update.contains("2026")
  })
}

test "a cost that falls to 0 keeps its partner, and changes nothing" with scenarios {
  was = """
    code,description,cost,price
    H1,Hydra Mask 500ml,8.00,14.00
    S1,Lumina Swatch Book,0,
    """
  now = """
    code,description,cost
    H1,HYDRA MASK 500ML,0.00
    H2,HYDRA MASK 450ML,8.00
    S1,LUMINA SWATCH BOOK,0.00
    S2,WINDOW POSTER,0
    """
  printed = """
    2 items in the catalog and 4 in the price list: 1 paired, 1 uncertain, 2 new, 0 discontinued

    Uncertain, so no price changes (1)
      [H1] Hydra Mask 500ml -> [H1] HYDRA MASK 500ML
          the new cost is 0
          from 1: 1.6000 -> 0.0000 per 100 ml (-100.0%)

    New (2)
      [H2] HYDRA MASK 450ML
      [S2] WINDOW POSTER
    """
  with_lists(was, now, () => expect_report(command, printed))
}

test "discounts are lined up by bottles, and the smallest rise is shown" with scenarios {
  was = """
    code,description,cost,2+,price
    A,Hydra Shampoo 12 x 250ml,36.00,30.00,60.00
    B,Volta Conditioner 12 x 1L,100.00,,150.00
    C,Swatch Book,0,,
    """
  now = """
    code,description,cost,4+
    A,HYDRA SHP 6 X 250ML,18.00,16.50
    B,VOLTA COND 12 X 1L,100.001,
    C,SWATCH BOOK,5.00,
    """
  printed = """
    3 items in the catalog and 3 in the price list: 3 paired, 0 uncertain, 0 new, 0 discontinued

    Hidden price rises (1)
      [A] Hydra Shampoo 12 x 250ml -> [A] HYDRA SHP 6 X 250ML
          changed pack, worse discount; listed cost 36.00 -> 18.00
          from 1: 1.2000 -> 1.2000 per 100 ml (0%)
          from 24: 1.0000 -> 1.1000 per 100 ml (+10.0%)

    Other price rises (2)
      [B] Volta Conditioner 12 x 1L -> [B] VOLTA COND 12 X 1L
          from 1: 0.8333 -> 0.8333 per 100 ml (+0.0%)
      [C] Swatch Book -> [C] SWATCH BOOK
          from 1: 0.0000 -> 5.0000 per piece (was free)
    """
  with_lists(was, now, () => expect_report(command, printed))
}
