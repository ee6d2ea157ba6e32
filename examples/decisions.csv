decision,old description,new description
same,Lift Bleach Powder 500g,LIFT POWDER LIGHTENER 250G
