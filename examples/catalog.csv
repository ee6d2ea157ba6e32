code,description,cost,cost 6+,price
S61,Silk Touch 6.1 Dark Ash Blonde 60ml,4.00,3.60,6.50
S71,Silk Touch 7.1 Ash Blonde 60ml,4.00,3.60,6.50
S81,Silk Touch 8.1 Light Ash Blonde 60ml,4.00,3.60,6.50
S93,Silk Touch 9.3 60ml,4.00,3.60,6.50
D20,Oxyfix Cream Developer 20 vol 1L,3.00,2.70,5.00
D30,Oxyfix Cream Developer 30 vol 1L,3.00,2.70,5.00
H1,Hydra Shampoo 1L,9.00,8.10,14.00
H2,Hydra Conditioner 12 x 250ml,36.00,,54.00
H3,Hydra Masque 500ml,11.00,,14.50
B1,Lift Bleach Powder 500g,12.00,,19.00
