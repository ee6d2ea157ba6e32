code,description,price,6+,12+
C100,CHROMA 6/1 60 ML,4.00,10%,
C101,CHROMA 7/1 60 ML,4.00,10%,
C102,CHROMA 8/1 60 ML,4.00,10%,
S93,CHROMA 9/03 60 ML,4.00,10%,
D20,OXYFIX 3% 1000ML,3.00,2.70,
D21,OXYFIX 6% 1000ML,3.30,2.97,
D30,OXYFIX 9% 1000ML,3.00,,2.70
H1,HYDRA SHP 900ML,9.00,8.10,
H2,HYDRA COND 250ML X10,33.00,,
H3,HYDRA MASK 500ML,12.00,,
B1,LIFT POWDER LIGHTENER 250G,7.00,,
