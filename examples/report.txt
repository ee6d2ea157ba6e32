10 items in the catalog and 11 in the price list: 8 paired, 1 uncertain, 2 new, 1 discontinued

Hidden price rises (4)
  [D20] Oxyfix Cream Developer 20 vol 1L -> [D21] OXYFIX 6% 1000ML
      reused code; listed cost 3.00 -> 3.30
      from 1: 0.3000 -> 0.3300 per 100 ml (+10.0%)
      from 6: 0.2700 -> 0.2970 per 100 ml (+10.0%)
  [D30] Oxyfix Cream Developer 30 vol 1L -> [D30] OXYFIX 9% 1000ML
      worse discount; listed cost 3.00 -> 3.00
      from 1: 0.3000 -> 0.3000 per 100 ml (0%)
      from 6: 0.2700 -> 0.3000 per 100 ml (+11.1%)
      from 12: 0.2700 -> 0.2700 per 100 ml (0%)
  [H1] Hydra Shampoo 1L -> [H1] HYDRA SHP 900ML
      smaller bottle; listed cost 9.00 -> 9.00
      from 1: 0.9000 -> 1.0000 per 100 ml (+11.1%)
      from 6: 0.8100 -> 0.9000 per 100 ml (+11.1%)
  [H2] Hydra Conditioner 12 x 250ml -> [H2] HYDRA COND 250ML X10
      changed pack; listed cost 36.00 -> 33.00
      from 1: 1.2000 -> 1.3200 per 100 ml (+10.0%)

Margins below 20% (1)
  [H3] HYDRA MASK 500ML
      24.1% -> 17.2%; raise the price from 14.50 to 15.00

Uncertain, so no price changes (1)
  [B1] Lift Bleach Powder 500g -> [B1] LIFT POWDER LIGHTENER 250G
      the sizes are far apart; hidden rise (smaller bottle)
      from 1: 2.4000 -> 2.8000 per 100 g (+16.7%)

Renamed ranges (1)
  "silk touch" -> "chroma" (3 items)

Other price rises (1)
  [H3] Hydra Masque 500ml -> [H3] HYDRA MASK 500ML
      from 1: 2.2000 -> 2.4000 per 100 ml (+9.1%)

New (2)
  [S93] CHROMA 9/03 60 ML (code reused)
  [D20] OXYFIX 3% 1000ML (code reused)

Discontinued (1)
  [S93] Silk Touch 9.3 60ml (code reused)
