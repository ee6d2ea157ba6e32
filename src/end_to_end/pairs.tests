// Which items pair, and which pairs are sure, as the report shows it.
import server/scenarios
import ./runs { command, expect_report, with_lists }

test "items that differ only in X-Large or Case pair with themselves" with scenarios {
  was = """
    code,description,cost,price
    G1,Nitrile Gloves Large 100pk,6.00,10.00
    G2,Nitrile Gloves X-Large 100pk,6.50,11.00
    C1,Pro Clipper,60.00,90.00
    C2,Pro Clipper Case,6.00,10.00
    """
  now = """
    code,description,cost
    G2,Nitrile Gloves Large 100pk,6.00
    G3,Nitrile Gloves X-Large 100pk,6.50
    C4,PRO CLIPPER CASE,6.00
    C3,PRO CLIPPER,63.00
    """
  printed = """
    4 items in the catalog and 4 in the price list: 4 paired, 0 uncertain, 0 new, 0 discontinued

    Other price rises (1)
      [C1] Pro Clipper -> [C3] PRO CLIPPER
          from 1: 60.0000 -> 63.0000 per piece (+5.0%)
    """
  with_lists(was, now, () => expect_report(command, printed))
}

test "swapped codes don't cross a developer with a cream developer" with scenarios {
  was = """
    code,description,cost,price
    D1,Oxy Cream Developer 20 vol 1L,6.00,10.00
    D2,Oxy Developer 20 vol 1L,3.00,5.00
    """
  now = """
    code,description,cost
    D1,OXY DEVELOPER 6% 900ML,3.00
    D2,OXY DEVELOPER CREAM 6% 900ML,6.00
    """
  printed = """
    2 items in the catalog and 2 in the price list: 2 paired, 0 uncertain, 0 new, 0 discontinued

    Hidden price rises (2)
      [D1] Oxy Cream Developer 20 vol 1L -> [D2] OXY DEVELOPER CREAM 6% 900ML
          smaller bottle, reused code; listed cost 6.00 -> 6.00
          from 1: 0.6000 -> 0.6667 per 100 ml (+11.1%)
      [D2] Oxy Developer 20 vol 1L -> [D1] OXY DEVELOPER 6% 900ML
          smaller bottle, reused code; listed cost 3.00 -> 3.00
          from 1: 0.3000 -> 0.3333 per 100 ml (+11.1%)
    """
  with_lists(was, now, () => expect_report(command, printed))
}

test "another product doesn't take over an item by adding a word" with scenarios {
  was = """
    code,description,cost,price
    W1,Wahl Super Taper Clipper,45.00,70.00
    H1,Hydra Shampoo 250ml,4.00,7.00
    H2,Hydra Shampoo 1L,9.00,14.00
    L1,Lumina Permanent 7.1 60ml,4.20,7.00
    """
  now = """
    code,description,cost
    W1,WAHL SUPER TAPER CLIPPER BLADE,12.00
    H1,HYDRA KIDS SHAMPOO 250ML,4.20
    H2,HYDRA KIDS SHAMPOO 1L,9.00
    L1,LUMINA DEMI PERMANENT 7.1 60ML,4.20
    """
  printed = """
    4 items in the catalog and 4 in the price list: 0 paired, 4 uncertain, 0 new, 0 discontinued

    Uncertain, so no price changes (4)
      [W1] Wahl Super Taper Clipper -> [W1] WAHL SUPER TAPER CLIPPER BLADE
          the range names are only alike
          from 1: 45.0000 -> 12.0000 per piece (-73.3%)
      [H1] Hydra Shampoo 250ml -> [H1] HYDRA KIDS SHAMPOO 250ML
          the range names are only alike; rise
          from 1: 1.6000 -> 1.6800 per 100 ml (+5.0%)
      [H2] Hydra Shampoo 1L -> [H2] HYDRA KIDS SHAMPOO 1L
          the range names are only alike
          from 1: 0.9000 -> 0.9000 per 100 ml (0%)
      [L1] Lumina Permanent 7.1 60ml -> [L1] LUMINA DEMI PERMANENT 7.1 60ML
          the range names are only alike
          from 1: 7.0000 -> 7.0000 per 100 ml (0%)
    """
  with_lists(was, now, () => expect_report(command, printed))
}

test "a dropped brand is borne out in another range, but one dropped word isn't" with scenarios {
  was = """
    code,description,cost,price
    E1,Wella EIMI Sugar Lift 150ml,6.00,10.00
    E2,Wella EIMI Ocean Spritz 150ml,6.00,10.00
    K1,Koleston Perfect 7/1 60ml,5.00,8.00
    H1,Hydra Professional Mask 500ml,8.00,14.00
    C1,Tail Comb Holder,2.00,4.00
    """
  now = """
    code,description,cost
    E1,EIMI SUGAR LIFT 150ML,6.00
    E2,EIMI OCEAN SPRITZ 125ML,6.00
    K1,KOL PERF 7/1 60ML,5.00
    H1,HYDRA MASK 500ML,8.00
    C1,TAIL COMB,1.50
    """
  printed = """
    5 items in the catalog and 5 in the price list: 4 paired, 1 uncertain, 0 new, 0 discontinued

    Hidden price rises (1)
      [E2] Wella EIMI Ocean Spritz 150ml -> [E2] EIMI OCEAN SPRITZ 125ML
          smaller bottle; listed cost 6.00 -> 6.00
          from 1: 4.0000 -> 4.8000 per 100 ml (+20.0%)

    Uncertain, so no price changes (1)
      [C1] Tail Comb Holder -> [C1] TAIL COMB
          the range names are only alike
          from 1: 2.0000 -> 1.5000 per piece (-25.0%)
    """
  with_lists(was, now, () => expect_report(command, printed))
}

test "pumps don't take over the bottles that they fit" with scenarios {
  was = """
    code,description,cost,price
    H1,Hydra Shampoo 1L,9.00,14.00
    H2,Hydra Conditioner 1L,10.00,15.00
    B1,Lift Bleach 500g,9.00,30.00
    """
  now = """
    code,description,cost
    P1,HYDRA SHAMPOO 1L PUMP,1.80
    P2,HYDRA CONDITIONER 1L PUMP,1.80
    B1,LIFT BLEACH 500G,18.00
    """
  printed = """
    3 items in the catalog and 3 in the price list: 1 paired, 2 uncertain, 0 new, 0 discontinued

    Uncertain, so no price changes (2)
      [H1] Hydra Shampoo 1L -> [P1] HYDRA SHAMPOO 1L PUMP
          the unit cost would double or halve
          from 1: 0.9000 -> 0.1800 per 100 ml (-80.0%)
      [H2] Hydra Conditioner 1L -> [P2] HYDRA CONDITIONER 1L PUMP
          the unit cost would double or halve
          from 1: 1.0000 -> 0.1800 per 100 ml (-82.0%)

    Other price rises (1)
      [B1] Lift Bleach 500g -> [B1] LIFT BLEACH 500G
          from 1: 1.8000 -> 3.6000 per 100 g (+100.0%)
    """
  with_lists(was, now, () => expect_report(command, printed))
}

test "Pink doesn't pair with Hot Pink" with scenarios {
  was = """
    code,description,cost,price
    M1,Directions Pink 88ml,3.00,5.00
    """
  now = """
    code,description,cost
    M1,DIRECTIONS HOT PINK 88ML,3.30
    """
  printed = """
    1 item in the catalog and 1 in the price list: 0 paired, 0 uncertain, 1 new, 1 discontinued

    New (1)
      [M1] DIRECTIONS HOT PINK 88ML (code reused)

    Discontinued (1)
      [M1] Directions Pink 88ml (code reused)
    """
  with_lists(was, now, () => expect_report(command, printed))
}

test "a shared code doesn't put Poppy Red beside Pillarbox Red" with scenarios {
  was = """
    code,description,cost,price
    M2,Directions Poppy Red 88ml,3.00,5.00
    M3,Directions Plum 88ml,3.00,5.00
    """
  now = """
    code,description,cost
    M2,DIRECTIONS PILLARBOX RED 88ML,3.30
    M3,DIRECTIONS PLUM 88ML,3.30
    """
  printed = """
    2 items in the catalog and 2 in the price list: 1 paired, 0 uncertain, 1 new, 1 discontinued

    Other price rises (1)
      [M3] Directions Plum 88ml -> [M3] DIRECTIONS PLUM 88ML
          from 1: 3.4091 -> 3.7500 per 100 ml (+10.0%)

    New (1)
      [M2] DIRECTIONS PILLARBOX RED 88ML (code reused)

    Discontinued (1)
      [M2] Directions Poppy Red 88ml (code reused)
    """
  with_lists(was, now, () => expect_report(command, printed))
}

test "one polish shade in two kinds doesn't take another's place" with scenarios {
  was = """
    code,description,cost,price
    P1,Luxe Polish Flamingo 15ml,3.00,6.00
    P2,Luxe Gel Polish Flamingo 15ml,6.00,12.00
    P3,Luxe Polish Sun 15ml,3.00,6.00
    P4,Luxe Gel Polish Sun 15ml,6.00,12.00
    S1,Satin Polish Pink 15ml,2.00,4.00
    S2,Satin Polish Red 15ml,2.00,4.00
    S3,Satin Polish Plum 15ml,2.00,4.00
    """
  now = """
    code,description,cost
    P1,Luxe Polish Midnight 15ml,3.30
    P2,Luxe Gel Polish Midnight 15ml,6.60
    P5,Luxe Polish Sunset 15ml,3.00
    P6,Luxe Gel Polish Sunset 15ml,6.00
    S1,Glam Polish Pink 15ml,2.00
    S2,Glam Polish Red 15ml,2.00
    S3,Glam Polish Plum 15ml,2.00
    """
  printed = """
    7 items in the catalog and 7 in the price list: 3 paired, 0 uncertain, 4 new, 4 discontinued

    Renamed ranges (1)
      "satin" -> "glam" (3 items)

    New (4)
      [P1] Luxe Polish Midnight 15ml (code reused)
      [P2] Luxe Gel Polish Midnight 15ml (code reused)
      [P5] Luxe Polish Sunset 15ml
      [P6] Luxe Gel Polish Sunset 15ml

    Discontinued (4)
      [P1] Luxe Polish Flamingo 15ml (code reused)
      [P2] Luxe Gel Polish Flamingo 15ml (code reused)
      [P3] Luxe Polish Sun 15ml
      [P4] Luxe Gel Polish Sun 15ml
    """
  with_lists(was, now, () => expect_report(command, printed))
}

test "a tie is uncertain, and an unchanged size outranks a code" with scenarios {
  was = """
    code,description,cost,price
    A1,Hydra Shampoo 300ml,6.00,10.00
    A2,Hydra Shampoo 250ml,5.00,9.00
    B1,Volta Gel 250ml,4.00,8.00
    """
  now = """
    code,description,cost
    N1,HYDRA SHP 275ML,5.50
    B1,VOLTA GEL 200ML,3.20
    B2,NEW VOLTA GEL 250ML,4.00
    """
  printed = """
    3 items in the catalog and 3 in the price list: 1 paired, 2 uncertain, 1 new, 0 discontinued

    Uncertain, so no price changes (2)
      [A1] Hydra Shampoo 300ml -> [N1] HYDRA SHP 275ML
          another item fits as well
          from 1: 2.0000 -> 2.0000 per 100 ml (0%)
      [A2] Hydra Shampoo 250ml (catalog)
          another item fits as well

    New (1)
      [B1] VOLTA GEL 200ML (code reused)
    """
  with_lists(was, now, () => expect_report(command, printed))
}

test "an uncertain pair says why it's in doubt" with scenarios {
  was = """
    code,description,cost,price
    A,Hydra Mask 300ml,6.00,10.00
    B,Hydra Serum 300ml,6.00,10.00
    C,Fix Wax 100ml,4.00,8.00
    D,Volta Conditioner 250ml,5.00,9.00
    E,Lumina 5 60ml,3.00,6.00
    F,Sheen Mousse 200ml,4.00,8.00
    """
  now = """
    code,description,cost
    A,HYDRA MASK 199ML,3.98
    B,HYDRA SERUM 200ML,4.00
    C,FIX WAX 100G,4.00
    D,VOLTA LEAVE-IN COND 250ML,5.00
    E,LUMINA 5 ASH 60ML,3.00
    F,BOUNCE MOUSSE 200ML,4.00
    """
  printed = """
    6 items in the catalog and 6 in the price list: 1 paired, 5 uncertain, 0 new, 0 discontinued

    Uncertain, so no price changes (5)
      [A] Hydra Mask 300ml -> [A] HYDRA MASK 199ML
          the sizes are far apart
          from 1: 2.0000 -> 2.0000 per 100 ml (0%)
      [C] Fix Wax 100ml -> [C] FIX WAX 100G
          the sizes aren't in the same measure
      [D] Volta Conditioner 250ml -> [D] VOLTA LEAVE-IN COND 250ML
          the kind of product is worded differently
          from 1: 2.0000 -> 2.0000 per 100 ml (0%)
      [E] Lumina 5 60ml -> [E] LUMINA 5 ASH 60ML
          the shade is worded differently
          from 1: 5.0000 -> 5.0000 per 100 ml (0%)
      [F] Sheen Mousse 200ml -> [F] BOUNCE MOUSSE 200ML
          the code is the same, but the range isn't
          from 1: 2.0000 -> 2.0000 per 100 ml (0%)
    """
  with_lists(was, now, () => expect_report(command, printed))
}

test "a renamed range takes its sister range with it" with scenarios {
  was = """
    code,description,cost,price
    S6,Silk 6.1 60ml,3.00,6.00
    S7,Silk 7.1 60ml,3.00,6.00
    S8,Silk 8.1 60ml,3.00,6.00
    SM,Silk Intense Mask 250ml,5.00,9.00
    """
  now = """
    code,description,cost
    C1,CHROMA INTENSE MASK 200ML,5.00
    C2,CHROMA 8/1 60ML,3.00
    C3,CHROMA 7/1 60ML,3.00
    C4,CHROMA 6/1 60ML,3.00
    """
  printed = """
    4 items in the catalog and 4 in the price list: 4 paired, 0 uncertain, 0 new, 0 discontinued

    Hidden price rises (1)
      [SM] Silk Intense Mask 250ml -> [C1] CHROMA INTENSE MASK 200ML
          smaller bottle; listed cost 5.00 -> 5.00
          from 1: 2.0000 -> 2.5000 per 100 ml (+25.0%)

    Renamed ranges (1)
      "silk" -> "chroma" (3 items)
    """
  with_lists(was, now, () => expect_report(command, printed))
}
