group,path,color
Food,Food,
Energy,Housing > Home energy,#e07b39
Energy,Transport > Motor fuel,
Goods,Transport > Cars,
Goods,Clothing,
Goods,Health > Medicines,
Goods,Electronics,
Services,,#8663ad
