// How shades, strengths, sizes and pack counts are read, as the report shows it.
import server/scenarios
import ./runs { command, expect_report, with_lists }

test "shades such as 7KG and 7CC pair only with their own" with scenarios {
  was = """
    code,description,cost,price
    T1,Topchic 7N 60ml,5.00,8.00
    T2,Topchic 7KG 60ml,5.00,8.00
    T3,Topchic 8KG 60ml,5.00,8.00
    T4,Topchic 7CC 60ml,5.00,8.00
    """
  now = """
    code,description,cost
    T1,TOPCHIC 7N 60ML,5.00
    T2,TOPCHIC 8KG 50ML,5.00
    T3,TOPCHIC 7KG 60ML,5.00
    T4,TOPCHIC 6CC 60ML,5.00
    """
  printed = """
    4 items in the catalog and 4 in the price list: 3 paired, 0 uncertain, 1 new, 1 discontinued

    Hidden price rises (1)
      [T3] Topchic 8KG 60ml -> [T2] TOPCHIC 8KG 50ML
          smaller bottle, reused code; listed cost 5.00 -> 5.00
          from 1: 8.3333 -> 10.0000 per 100 ml (+20.0%)

    New (1)
      [T4] TOPCHIC 6CC 60ML (code reused)

    Discontinued (1)
      [T4] Topchic 7CC 60ml (code reused)
    """
  with_lists(was, now, () => expect_report(command, printed))
}

test "shades such as 7LB and 5L don't pair with the next one up" with scenarios {
  was = """
    code,description,cost,price
    L1,Lumina 7LB 60ml,4.00,8.00
    L2,Lumina 5L 2oz,4.00,8.00
    """
  now = """
    code,description,cost
    L1,LUMINA 8LB 60ML,4.00
    L2,LUMINA 6L 2OZ,4.00
    """
  printed = """
    2 items in the catalog and 2 in the price list: 0 paired, 0 uncertain, 2 new, 2 discontinued

    New (2)
      [L1] LUMINA 8LB 60ML (code reused)
      [L2] LUMINA 6L 2OZ (code reused)

    Discontinued (2)
      [L1] Lumina 7LB 60ml (code reused)
      [L2] Lumina 5L 2oz (code reused)
    """
  with_lists(was, now, () => expect_report(command, printed))
}

test "505G beside ounces is a shade, and a size column may contradict in ounces" with scenarios {
  was = """
    code,description,cost,price,size
    S1,SoColor 505G 3oz,4.00,8.00,
    S2,SoColor 506G 3oz,4.00,8.00,
    H1,Hydra Shampoo 300ml,4.00,8.00,10 oz
    B1,Lift Bleach 500G 17.6oz,9.00,15.00,
    F1,Fix Spray 400ml 9.1oz,5.00,9.00,
    """
  now = """
    code,description,cost,size
    S1,SoColor 505G 2oz,4.00,
    S2,SoColor 507G 3oz,4.00,
    H1,Hydra Shampoo 300ml,4.00,8 oz
    B1,LIFT BLEACH 500G,9.00,
    F1,FIX SPRAY 400ML,5.00,
    """
  printed = """
    5 items in the catalog and 5 in the price list: 3 paired, 1 uncertain, 1 new, 1 discontinued

    Hidden price rises (1)
      [S1] SoColor 505G 3oz -> [S1] SoColor 505G 2oz
          smaller bottle; listed cost 4.00 -> 4.00
          from 1: 1.3333 -> 2.0000 per oz (+50.0%)

    Uncertain, so no price changes (1)
      [H1] Hydra Shampoo 300ml -> [H1] Hydra Shampoo 300ml
          the size or pack count is unclear

    New (1)
      [S2] SoColor 507G 3oz (code reused)

    Discontinued (1)
      [S2] SoColor 506G 3oz (code reused)
    """
  with_lists(was, now, () => expect_report(command, printed))
}

test "UK after the size isn't a tone, but N is" with scenarios {
  was = """
    code,description,cost,price
    L1,Lumina 7N 60ml UK,4.00,8.00
    L2,Lumina 8 60ml N,4.00,8.00
    """
  now = """
    code,description,cost
    L1,LUMINA 7N 50ML,4.00
    L2,LUMINA 8 60ML A,4.00
    """
  printed = """
    2 items in the catalog and 2 in the price list: 1 paired, 0 uncertain, 1 new, 1 discontinued

    Hidden price rises (1)
      [L1] Lumina 7N 60ml UK -> [L1] LUMINA 7N 50ML
          smaller bottle; listed cost 4.00 -> 4.00
          from 1: 6.6667 -> 8.0000 per 100 ml (+20.0%)

    New (1)
      [L2] LUMINA 8 60ML A (code reused)

    Discontinued (1)
      [L2] Lumina 8 60ml N (code reused)
    """
  with_lists(was, now, () => expect_report(command, printed))
}

test "developers whose codes are swapped each pair with their own strength" with scenarios {
  was = """
    code,description,cost,price
    D6,Oxyfix Developer 6% Extra Creamy 1L,3.00,5.00
    D9,Oxyfix Developer 9% Extra Creamy 1L,3.40,5.50
    """
  now = """
    code,description,cost
    D6,OXYFIX DEV 9% EXTRA CREAMY 1L,3.40
    D9,OXYFIX DEV 6% EXTRA CREAMY 1L,3.30
    """
  printed = """
    2 items in the catalog and 2 in the price list: 2 paired, 0 uncertain, 0 new, 0 discontinued

    Hidden price rises (1)
      [D6] Oxyfix Developer 6% Extra Creamy 1L -> [D9] OXYFIX DEV 6% EXTRA CREAMY 1L
          reused code; listed cost 3.00 -> 3.30
          from 1: 0.3000 -> 0.3300 per 100 ml (+10.0%)
    """
  with_lists(was, now, () => expect_report(command, printed))
}

test "a strength or a number before Litre or Gallon isn't the size" with scenarios {
  was = """
    code,description,cost,price
    D1,Oxy Developer Volume 20 Litre,4.00,8.00
    D2,Lift Developer V30 Gallon,12.00,20.00
    F1,Fix Spray Hold 3 Litre,4.00,8.00
    K1,Curl Perm No. 2 Litre,4.00,8.00
    """
  now = """
    code,description,cost
    D1,Oxy Developer Volume 30 Litre,4.40
    D2,Lift Developer V40 Gallon,12.00
    F1,Fix Spray Hold 4 Litre,4.40
    K1,Curl Perm No. 3 Litre,4.40
    """
  printed = """
    4 items in the catalog and 4 in the price list: 0 paired, 0 uncertain, 4 new, 4 discontinued

    New (4)
      [D1] Oxy Developer Volume 30 Litre (code reused)
      [D2] Lift Developer V40 Gallon (code reused)
      [F1] Fix Spray Hold 4 Litre (code reused)
      [K1] Curl Perm No. 3 Litre (code reused)

    Discontinued (4)
      [D1] Oxy Developer Volume 20 Litre (code reused)
      [D2] Lift Developer V30 Gallon (code reused)
      [F1] Fix Spray Hold 3 Litre (code reused)
      [K1] Curl Perm No. 2 Litre (code reused)
    """
  with_lists(was, now, () => expect_report(command, printed))
}

test "Volume 20 Litre is one liter only on a developer, and Firm Hold 5 Litre is five"
    with scenarios {
  was = """
    code,description,cost,price
    D1,Oxy Developer Volume 20 Litre,4.50,8.00
    H1,Hydra Shampoo Volume 10 Litre,30.00,50.00
    F1,Fix Gel Firm Hold 5 Litre,20.00,35.00
    """
  now = """
    code,description,cost
    D1,OXY DEVELOPER 6% 900ML,4.50
    H1,HYDRA VOLUME SHAMPOO 10L,30.00
    F1,FIX GEL FIRM HOLD 5L,20.00
    """
  printed = """
    3 items in the catalog and 3 in the price list: 3 paired, 0 uncertain, 0 new, 0 discontinued

    Hidden price rises (1)
      [D1] Oxy Developer Volume 20 Litre -> [D1] OXY DEVELOPER 6% 900ML
          smaller bottle; listed cost 4.50 -> 4.50
          from 1: 0.4500 -> 0.5000 per 100 ml (+11.1%)
    """
  with_lists(was, now, () => expect_report(command, printed))
}

test "a size that's given twice, or stands alone, is no shade" with scenarios {
  was = """
    code,description,cost,price
    B1,Lift Bleach 1LB 454g,9.00,14.00
    H1,Hydra Shampoo 1L 33.8oz,9.00,14.00
    H2,Hydra Conditioner 5L,20.00,30.00
    H3,Hydra Mask 300ml,6.00,10.00
    """
  now = """
    code,description,cost
    B1,LIFT BLEACH 400G,9.00
    H1,HYDRA SHP 1000ML,9.00
    H2,HYDRA COND 4L,20.00
    H3,HYDRA MASK 360ML 20% FREE,6.00
    """
  printed = """
    4 items in the catalog and 4 in the price list: 4 paired, 0 uncertain, 0 new, 0 discontinued

    Hidden price rises (2)
      [B1] Lift Bleach 1LB 454g -> [B1] LIFT BLEACH 400G
          smaller bottle; listed cost 9.00 -> 9.00
          from 1: 1.9824 -> 2.2500 per 100 g (+13.5%)
      [H2] Hydra Conditioner 5L -> [H2] HYDRA COND 4L
          smaller bottle; listed cost 20.00 -> 20.00
          from 1: 0.4000 -> 0.5000 per 100 ml (+25.0%)
    """
  with_lists(was, now, () => expect_report(command, printed))
}

test "a smaller case or box shows its rise" with scenarios {
  was = """
    code,description,cost,price
    H1,Hydra Shampoo 250ml 12/cs,36.00,60.00
    G1,Nitrile Gloves 100/bx,4.50,8.00
    L1,Lumina 7N 60ml 12/case,36.00,72.00
    """
  now = """
    code,description,cost
    H1,HYDRA SHAMPOO 250ML 10/CS,33.00
    G1,NITRILE GLOVES 90/BOX,4.50
    L1,LUMINA 7N 6 X 60ML,18.90
    """
  printed = """
    3 items in the catalog and 3 in the price list: 3 paired, 0 uncertain, 0 new, 0 discontinued

    Hidden price rises (3)
      [H1] Hydra Shampoo 250ml 12/cs -> [H1] HYDRA SHAMPOO 250ML 10/CS
          changed pack; listed cost 36.00 -> 33.00
          from 1: 1.2000 -> 1.3200 per 100 ml (+10.0%)
      [G1] Nitrile Gloves 100/bx -> [G1] NITRILE GLOVES 90/BOX
          changed pack; listed cost 4.50 -> 4.50
          from 1: 0.0450 -> 0.0500 per piece (+11.1%)
      [L1] Lumina 7N 60ml 12/case -> [L1] LUMINA 7N 6 X 60ML
          changed pack; listed cost 36.00 -> 18.90
          from 1: 5.0000 -> 5.2500 per 100 ml (+5.0%)
    """
  with_lists(was, now, () => expect_report(command, printed))
}

test "a shampoo's count before a slash or in brackets shows its rise" with scenarios {
  was = """
    code,description,cost,price
    H1,Hydra Shampoo 12/250ml,36.00,60.00
    H2,Hydra Conditioner 6/1L,48.00,84.00
    V1,Volta Shampoo 300ml (12),36.00,60.00
    V2,Volta Conditioner 12/10.1oz,48.00,84.00
    """
  now = """
    code,description,cost
    H1,HYDRA SHP 10/250ML,33.00
    H2,HYDRA COND 6 X 1000ML,48.00
    V1,VOLTA SHP 300ML (10),33.00
    V2,VOLTA COND 12/8.5OZ,48.00
    """
  printed = """
    4 items in the catalog and 4 in the price list: 4 paired, 0 uncertain, 0 new, 0 discontinued

    Hidden price rises (3)
      [H1] Hydra Shampoo 12/250ml -> [H1] HYDRA SHP 10/250ML
          changed pack; listed cost 36.00 -> 33.00
          from 1: 1.2000 -> 1.3200 per 100 ml (+10.0%)
      [V1] Volta Shampoo 300ml (12) -> [V1] VOLTA SHP 300ML (10)
          changed pack; listed cost 36.00 -> 33.00
          from 1: 1.0000 -> 1.1000 per 100 ml (+10.0%)
      [V2] Volta Conditioner 12/10.1oz -> [V2] VOLTA COND 12/8.5OZ
          smaller bottle; listed cost 48.00 -> 48.00
          from 1: 0.3960 -> 0.4706 per oz (+18.8%)
    """
  with_lists(was, now, () => expect_report(command, printed))
}

test "a shade or a strength before a slash is no pack count" with scenarios {
  was = """
    code,description,cost,price
    L1,Lumina 7/60ml,4.00,8.00
    T1,Tonal 7/CS 60ml,4.00,8.00
    X1,Oxy 20/1L,3.00,5.00
    P1,Plexa Shampoo No. 4/250ml,10.00,18.00
    """
  now = """
    code,description,cost
    L1,LUMINA 8/60ML,4.00
    T1,TONAL 8/CS 60ML,4.00
    X1,OXY 30/1L,3.00
    P1,PLEXA SHAMPOO NO. 5/250ML,10.00
    """
  printed = """
    4 items in the catalog and 4 in the price list: 0 paired, 0 uncertain, 4 new, 4 discontinued

    New (4)
      [L1] LUMINA 8/60ML (code reused)
      [T1] TONAL 8/CS 60ML (code reused)
      [X1] OXY 30/1L (code reused)
      [P1] PLEXA SHAMPOO NO. 5/250ML (code reused)

    Discontinued (4)
      [L1] Lumina 7/60ml (code reused)
      [T1] Tonal 7/CS 60ml (code reused)
      [X1] Oxy 20/1L (code reused)
      [P1] Plexa Shampoo No. 4/250ml (code reused)
    """
  with_lists(was, now, () => expect_report(command, printed))
}

test "a size or a count may be in words, and Lt may be light or liters" with scenarios {
  was = """
    code,description,cost,price
    A,Hydra Shampoo Half Gallon,16.00,30.00
    B,Hydra Gel 60ml Dozen,24.00,48.00
    C,Lumina 5 Lt Brown 60ml,3.00,6.00
    D,Volta Conditioner 5 Lt,20.00,35.00
    E,Sheen Mask 200ml,4.00,8.00
    """
  now = """
    code,description,cost
    A,HYDRA SHP 60 FL OZ,16.00
    B,HYDRA GEL 60ML TEN PACK,22.00
    C,LUMINA 5 LIGHT BROWN 60ML,3.00
    D,VOLTA COND 5000ML,20.00
    E,SHEEN MASK 200ML DUO,8.00
    """
  printed = """
    5 items in the catalog and 5 in the price list: 4 paired, 1 uncertain, 0 new, 0 discontinued

    Hidden price rises (2)
      [A] Hydra Shampoo Half Gallon -> [A] HYDRA SHP 60 FL OZ
          smaller bottle; listed cost 16.00 -> 16.00
          from 1: 0.2500 -> 0.2667 per oz (+6.7%)
      [B] Hydra Gel 60ml Dozen -> [B] HYDRA GEL 60ML TEN PACK
          changed pack; listed cost 24.00 -> 22.00
          from 1: 3.3333 -> 3.6667 per 100 ml (+10.0%)

    Uncertain, so no price changes (1)
      [E] Sheen Mask 200ml -> [E] SHEEN MASK 200ML DUO
          the size or pack count is unclear
    """
  with_lists(was, now, () => expect_report(command, printed))
}

test "a strength may be in words, signs or letters" with scenarios {
  was = """
    code,description,cost,price
    A,Fixit Spray X-Strong 300ml,4.00,8.00
    B,Fixit Gel Strong 100ml,3.00,6.00
    C,Curl Perm A 100ml,2.00,4.00
    D,Fixit Wax Hold: Extra 75ml,3.00,6.00
    E,Oxy Developer 1.9% 6 vol 1L,3.00,5.00
    """
  now = """
    code,description,cost
    A,FIXIT SPRAY EXTRA STRONG HOLD 250ML,4.00
    B,FIXIT GEL STRONG+ 100ML,3.00
    C,CURL PERM B 100ML,2.00
    D,FIXIT WAX HOLD: ULTRA 75ML,3.00
    E,"OXY DEV 1,9% 1000ML",3.00
    """
  printed = """
    5 items in the catalog and 5 in the price list: 2 paired, 0 uncertain, 3 new, 3 discontinued

    Hidden price rises (1)
      [A] Fixit Spray X-Strong 300ml -> [A] FIXIT SPRAY EXTRA STRONG HOLD 250ML
          smaller bottle; listed cost 4.00 -> 4.00
          from 1: 1.3333 -> 1.6000 per 100 ml (+20.0%)

    New (3)
      [B] FIXIT GEL STRONG+ 100ML (code reused)
      [C] CURL PERM B 100ML (code reused)
      [D] FIXIT WAX HOLD: ULTRA 75ML (code reused)

    Discontinued (3)
      [B] Fixit Gel Strong 100ml (code reused)
      [C] Curl Perm A 100ml (code reused)
      [D] Fixit Wax Hold: Extra 75ml (code reused)
    """
  with_lists(was, now, () => expect_report(command, printed))
}

test "a list may have semicolons, decimal commas and columns of its own" with scenarios {
  was = """
    code,description,cost,price
    A,Wild Dye Flamingo 100ml,4.00,8.00
    B,Hydra Mask 6 x 200ml,24.00,40.00
    C,Oxy Developer 20 vol 1L,3.00,5.00
    D,Wash Basin,1200,1900
    """
  now = """
    Code;Description;Price;Strength;Size;Pack
    A;WILD DYE FLAMINGO;4,00 €;;80ml;
    B;HYDRA MASK;21,00 €;;200ml;5
    C;OXY DEVELOPER;3,00 €;6%;1L;
    D;WASH BASIN;1.260,00 €;;N/A;Each
    """
  printed = """
    4 items in the catalog and 4 in the price list: 4 paired, 0 uncertain, 0 new, 0 discontinued

    Hidden price rises (2)
      [A] Wild Dye Flamingo 100ml -> [A] WILD DYE FLAMINGO
          smaller bottle; listed cost 4.00 -> 4.00
          from 1: 4.0000 -> 5.0000 per 100 ml (+25.0%)
      [B] Hydra Mask 6 x 200ml -> [B] HYDRA MASK
          changed pack; listed cost 24.00 -> 21.00
          from 1: 2.0000 -> 2.1000 per 100 ml (+5.0%)

    Other price rises (1)
      [D] Wash Basin -> [D] WASH BASIN
          from 1: 1200.0000 -> 1260.0000 per piece (+5.0%)
    """
  with_lists(was, now, () => expect_report(command, printed))
}
