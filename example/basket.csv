code,path,2019,2020,2021,2022,2023,2024,2025,2026
bread,Food > Bread and cereals,34.3,34.4,36.3,35.6,35.4,35.8,35.3,35.0
meat,Food > Meat and fish,51.4,51.8,56.4,53.6,52.6,53.8,53.5,53.8
dairy,Food > Dairy and eggs,28.0,26.8,29.9,27.8,29.1,29.8,28.0,29.1
produce,Food > Fruit and vegetables,36.3,37.3,40.5,38.7,38.3,39.4,37.5,39.3
coffee,Food > Coffee and sweets,22.4,23.6,24.9,23.0,22.4,24.1,25.0,26.6
rent,Housing > Rent,196.1,191.8,213.6,193.3,190.4,193.1,196.8,198.2
repairs,Housing > Repairs and water,41.4,42.5,44.8,42.3,40.2,40.7,40.2,40.5
power,Housing > Home energy > Electricity,35.0,34.0,37.1,39.1,42.6,39.0,37.8,35.9
gas,Housing > Home energy > Gas,24.7,24.6,25.1,28.7,33.7,28.3,26.4,24.6
petrol,Transport > Motor fuel > Petrol,30.6,30.8,31.4,35.7,33.1,32.1,32.0,30.4
diesel,Transport > Motor fuel > Diesel,20.0,22.3,21.2,24.3,23.8,21.8,21.4,21.1
new_cars,Transport > Cars > New cars,38.3,38.6,40.6,38.9,38.0,38.5,39.4,37.9
used_cars,Transport > Cars > Used cars,22.8,22.4,24.6,26.5,25.5,22.7,22.1,22.2
fares,Transport > Fares,30.2,29.7,21.7,26.4,29.8,29.2,30.0,30.7
clothes,Clothing > Clothes,48.2,47.0,50.9,45.9,43.2,44.5,43.3,43.6
shoes,Clothing > Shoes,13.9,13.6,14.6,13.7,12.8,12.7,12.5,12.0
medicine,Health > Medicines,22.9,23.5,24.8,22.1,20.4,20.7,21.2,20.6
care,Health > Doctors and dentists,33.6,34.4,37.3,35.4,32.3,33.1,33.6,33.6
phones,Electronics > Phones,17.8,17.1,16.8,15.1,13.7,12.3,11.3,10.5
computers,Electronics > Computers and TVs,27.4,25.5,28.1,26.1,22.8,21.5,20.0,19.5
meals,Eating out and hotels > Restaurants,94.0,95.7,71.5,88.0,95.3,97.3,98.8,102.0
hotels,Eating out and hotels > Hotels,24.8,25.8,17.7,21.9,24.8,25.8,26.4,26.2
culture,Leisure > Sport and culture,50.7,50.3,37.4,44.9,47.6,48.6,50.1,48.7
holidays,Leisure > Package holidays,20.5,21.1,15.4,18.0,20.0,21.3,22.2,21.3
insurance,Insurance,34.8,35.4,37.3,34.9,32.0,33.7,34.8,36.6
