month,bread,meat,dairy,produce,coffee,rent,repairs,power,gas,petrol,diesel,new_cars,used_cars,fares,clothes,shoes,medicine,care,phones,computers,meals,hotels,culture,holidays,insurance
2018-12,100.0,100.0,100.0,100.0,100.0,100.0,100.0,100.0,100.0,100.0,100.0,100.0,100.0,100.0,100.0,100.0,100.0,100.0,100.0,100.0,100.0,100.0,100.0,100.0,100.0
2019-01,99.9,100.3,100.0,101.0,100.2,100.2,99.9,100.5,100.8,102.1,100.6,100.0,99.2,100.3,100.0,99.7,100.1,100.1,99.7,98.1,100.1,100.2,100.1,100.6,100.1
2019-02,100.2,100.8,99.7,99.3,100.4,100.3,100.1,99.9,100.6,103.9,102.6,100.3,99.1,100.3,99.9,99.8,100.2,100.3,98.3,98.3,100.4,99.8,100.1,101.5,100.5
2019-03,100.5,101.1,99.4,98.3,100.3,100.5,100.3,101.1,98.2,105.1,104.2,100.5,98.8,100.3,99.7,100.2,100.3,100.6,97.8,98.0,100.7,100.4,100.1,101.3,100.8
2019-04,100.5,101.2,100.0,98.2,100.1,100.8,100.4,100.8,97.2,106.1,106.4,100.6,99.6,99.9,100.0,100.1,100.3,100.8,97.5,97.0,100.9,99.9,100.0,101.0,100.8
2019-05,100.3,101.7,100.6,100.0,100.0,101.0,100.9,101.2,97.9,108.2,112.0,100.8,99.6,101.2,100.4,100.3,100.5,100.9,96.5,96.9,101.1,99.1,100.3,101.7,101.0
2019-06,100.5,101.6,100.9,101.7,100.6,101.2,101.0,101.0,98.0,112.0,108.9,100.7,98.9,101.9,100.5,100.2,100.6,101.1,95.7,96.6,101.3,98.9,100.4,100.9,101.2
2019-07,100.8,102.0,101.2,100.4,101.0,101.5,101.1,100.3,98.2,111.1,109.4,100.8,98.1,101.1,100.3,100.2,100.3,101.3,94.7,97.1,101.4,99.7,101.0,100.7,101.2
2019-08,101.2,102.4,101.2,101.9,101.3,101.7,101.3,102.2,98.6,110.3,107.4,100.8,98.4,101.9,100.6,100.4,100.5,101.5,94.2,96.3,101.5,99.5,101.2,100.5,101.3
2019-09,101.0,102.5,100.9,101.5,101.4,101.8,101.4,101.3,98.3,108.6,109.0,101.0,98.3,101.4,100.6,100.5,100.7,101.6,93.2,95.7,101.7,100.9,101.1,100.0,101.6
2019-10,100.9,102.3,101.0,101.3,101.6,102.0,101.5,102.2,99.4,107.4,109.9,101.0,98.0,100.5,100.7,100.9,101.0,101.7,92.2,95.1,101.9,102.0,101.4,100.4,101.3
2019-11,101.3,102.4,100.9,101.0,101.4,102.1,101.7,101.7,97.9,106.4,108.2,101.1,98.6,101.7,100.3,101.0,100.9,101.8,91.1,94.6,102.1,102.5,101.5,101.8,101.4
2019-12,101.5,102.8,100.7,101.1,101.6,102.4,101.9,102.0,96.8,105.3,110.0,101.3,98.8,100.6,100.5,101.1,101.0,101.9,90.3,93.9,102.3,102.4,101.7,101.5,101.7
2020-01,101.9,103.1,100.3,99.8,101.2,102.5,102.0,101.4,96.6,106.8,109.2,101.2,99.2,101.5,100.6,101.1,101.0,102.1,90.0,93.2,102.4,102.3,101.6,101.4,102.0
2020-02,102.1,103.6,100.2,99.8,101.2,102.7,102.2,101.2,96.5,98.9,102.2,101.2,99.3,101.1,100.8,100.9,100.9,102.1,89.8,93.2,102.6,101.4,101.9,100.7,102.0
2020-03,102.0,103.5,100.6,99.6,101.0,102.8,102.2,102.0,96.2,92.3,93.8,101.4,99.6,101.0,100.4,100.3,101.1,102.2,89.1,93.3,102.7,100.7,102.1,100.8,102.3
2020-04,102.0,103.7,100.9,101.3,101.4,102.9,102.4,103.2,96.4,83.3,84.9,101.5,100.0,100.5,100.3,100.5,101.1,102.5,88.3,92.5,102.8,99.7,102.0,100.2,102.7
2020-05,102.5,104.0,101.0,104.2,101.3,103.1,102.5,102.1,94.5,87.1,86.9,101.6,99.8,100.4,99.8,100.8,101.0,102.6,88.0,91.9,103.0,98.9,101.9,99.0,102.7
2020-06,102.4,104.1,101.6,107.1,101.4,103.3,102.7,101.8,94.5,89.6,89.4,102.0,100.9,99.6,99.8,100.6,100.9,102.7,87.7,91.8,103.1,97.1,101.9,98.6,102.7
2020-07,102.2,103.7,101.7,105.9,101.6,103.4,102.7,102.3,93.6,92.9,92.7,102.2,101.7,99.0,99.8,100.3,100.9,103.0,87.6,92.4,103.3,95.8,102.1,99.0,102.7
2020-08,102.0,104.2,101.9,103.7,102.1,103.6,102.9,101.5,91.4,92.5,92.6,102.1,101.3,98.2,99.8,100.1,101.1,103.4,86.8,92.0,103.4,94.4,102.5,98.2,102.6
2020-09,102.2,104.9,102.3,103.6,101.8,103.8,103.1,101.9,90.4,91.5,94.9,102.4,102.0,98.1,99.3,100.3,101.3,103.7,86.1,91.2,103.4,94.3,102.8,98.3,102.8
2020-10,102.3,105.2,102.0,103.1,101.6,104.0,103.1,101.0,91.6,92.8,93.8,102.8,103.2,96.8,98.7,100.1,101.0,103.8,85.8,91.4,103.5,93.7,103.0,97.5,102.9
2020-11,102.4,105.0,101.5,105.9,102.0,104.1,103.6,101.7,91.6,92.1,92.8,102.7,104.0,96.9,98.6,99.7,100.8,103.8,85.8,91.6,103.7,92.7,102.8,98.3,103.1
2020-12,102.5,105.1,102.0,106.5,101.8,104.2,103.7,102.5,90.9,96.5,96.3,102.7,105.7,97.5,98.6,99.6,101.0,103.9,85.2,92.2,104.0,92.1,102.8,97.9,103.4
2021-01,102.8,105.4,102.1,105.6,102.2,104.4,104.0,104.1,89.4,100.0,100.0,103.0,106.6,97.1,98.4,99.5,101.0,104.0,84.7,92.1,104.2,92.3,102.9,98.0,103.3
2021-02,103.2,106.1,102.9,106.9,102.3,104.6,104.2,105.3,90.7,105.0,103.1,103.3,108.1,97.4,98.8,99.6,101.1,104.2,84.1,92.7,104.5,93.6,103.0,97.8,103.4
2021-03,103.6,106.4,103.3,107.5,102.6,104.9,104.7,105.6,92.7,109.2,107.1,104.1,109.2,97.4,99.2,99.6,101.2,104.5,83.8,92.2,104.8,94.5,103.0,98.6,103.5
2021-04,103.8,106.5,103.8,105.7,102.3,105.0,105.1,107.8,95.6,112.2,111.5,104.5,110.8,97.8,99.4,99.6,101.3,104.6,83.9,92.5,105.0,95.4,103.2,98.7,103.8
2021-05,103.6,107.0,104.3,105.7,103.0,105.2,105.4,108.4,100.5,115.3,114.4,104.8,112.1,98.6,99.8,100.4,101.5,104.7,84.0,92.5,105.3,96.0,103.5,98.2,103.5
2021-06,104.1,107.0,103.8,106.1,103.2,105.3,105.6,110.8,103.2,116.8,116.8,105.2,114.1,99.0,100.0,100.8,101.6,104.9,84.0,92.0,105.7,97.1,103.6,99.1,103.6
2021-07,104.0,107.6,104.4,106.8,103.3,105.5,105.9,113.7,105.4,117.7,120.0,105.5,116.8,99.1,99.7,100.4,101.5,105.1,83.0,92.1,105.9,99.2,103.8,99.0,103.6
2021-08,104.3,107.5,104.5,107.5,104.3,105.7,106.3,115.5,106.3,121.4,123.9,105.8,119.5,100.0,99.7,100.4,101.8,105.3,83.1,92.8,106.3,99.6,103.9,100.7,103.7
2021-09,104.3,107.5,104.7,107.6,104.7,105.9,106.6,116.3,107.5,125.5,126.9,106.3,122.5,101.0,99.8,100.5,101.8,105.4,82.6,93.2,106.6,100.4,104.0,101.7,103.9
2021-10,104.7,107.9,105.0,108.3,106.0,106.2,106.8,118.9,110.2,128.8,129.9,107.1,124.7,102.0,100.2,100.7,102.0,105.5,82.6,93.0,106.9,102.6,104.2,102.0,104.0
2021-11,105.2,108.6,106.1,108.2,106.1,106.4,107.1,120.7,112.9,129.3,130.9,107.1,125.9,103.3,100.6,100.6,102.1,105.7,81.6,93.4,107.3,103.8,104.6,103.0,104.2
2021-12,106.1,109.3,107.4,108.1,106.2,106.6,107.6,121.6,120.3,131.4,131.3,107.8,127.7,102.7,100.8,101.4,102.2,106.0,81.5,93.6,107.9,103.8,104.9,101.9,104.3
2022-01,107.8,110.1,109.0,110.9,106.7,106.9,108.2,123.9,123.1,132.8,131.1,108.6,128.7,104.8,101.3,101.2,102.3,106.3,81.1,93.7,108.4,105.6,105.4,103.9,104.3
2022-02,108.9,110.6,110.1,112.0,108.0,107.2,108.7,128.1,126.5,147.1,145.1,109.3,130.6,105.5,101.2,101.9,102.4,106.2,81.5,93.4,109.0,105.7,105.6,104.4,104.5
2022-03,110.5,111.8,112.1,113.2,108.7,107.6,109.4,130.8,133.1,161.6,157.9,110.2,131.9,105.9,101.5,102.5,102.4,106.7,81.3,93.1,109.8,107.4,106.2,105.9,104.5
2022-04,111.6,113.1,113.5,112.1,109.7,107.9,110.3,134.0,138.2,165.9,163.1,110.9,132.2,106.8,102.3,102.7,102.6,107.0,81.4,92.5,110.5,106.8,106.3,108.5,104.9
2022-05,113.1,114.4,116.0,113.2,110.7,108.3,111.1,136.8,141.7,171.5,168.8,111.5,131.2,108.3,102.6,102.9,102.8,107.2,80.9,92.3,111.2,107.8,106.7,107.9,105.2
2022-06,114.8,115.9,118.7,115.4,111.3,108.7,111.5,138.6,149.6,178.4,174.2,112.1,131.0,110.0,103.1,103.3,102.8,107.5,81.2,92.1,112.1,110.1,107.1,108.6,105.6
2022-07,116.4,117.2,120.9,114.8,112.4,109.1,112.1,142.0,154.9,169.7,167.3,112.6,131.4,110.6,102.7,103.8,102.9,107.5,80.5,91.7,113.0,111.1,107.4,109.9,106.0
2022-08,118.0,118.9,123.5,117.5,113.2,109.5,112.7,146.4,158.9,159.9,160.0,113.6,131.2,111.7,102.5,103.5,103.3,107.7,80.8,91.5,113.8,112.1,107.9,111.1,106.1
2022-09,119.7,120.2,126.1,118.0,113.9,109.9,113.3,150.5,166.6,153.4,155.9,114.0,131.9,111.5,102.8,103.7,103.6,108.3,80.1,91.5,114.6,113.7,108.2,110.9,106.2
2022-10,121.0,121.6,128.9,119.5,115.4,110.3,114.1,154.2,174.5,150.2,151.0,114.7,132.7,113.0,103.6,104.4,103.6,108.8,79.3,91.4,115.2,115.2,108.7,111.6,106.6
2022-11,122.7,122.8,130.5,120.3,116.7,110.7,114.6,154.7,178.5,143.5,145.4,115.3,133.2,114.0,104.5,104.8,103.8,109.3,79.3,91.6,115.9,116.2,109.1,114.0,106.8
2022-12,123.7,123.9,131.6,121.5,117.7,111.1,115.1,158.5,182.2,139.6,142.2,115.8,132.9,114.6,104.5,105.1,104.1,109.5,78.7,90.8,116.7,116.9,109.6,114.5,107.4
2023-01,125.2,124.9,132.3,123.9,118.3,111.6,115.6,160.0,183.4,140.1,139.4,115.9,131.7,116.2,104.5,105.2,104.4,109.8,78.2,90.3,117.4,119.4,110.1,115.9,108.1
2023-02,125.7,125.3,133.5,123.9,118.5,112.0,116.1,160.4,178.6,139.0,137.0,116.4,130.6,118.2,104.5,105.5,104.6,110.2,77.2,90.0,117.9,121.1,110.4,115.8,108.7
2023-03,126.4,125.7,133.6,126.7,119.8,112.5,116.7,159.7,170.3,138.1,136.7,116.8,129.9,118.9,104.6,105.7,104.8,110.4,76.6,89.3,118.7,121.6,110.9,116.3,109.8
2023-04,126.8,125.7,133.2,125.9,120.8,113.1,117.3,156.8,162.8,135.0,133.5,117.2,130.1,118.1,105.3,107.0,105.0,110.9,76.1,88.9,119.3,121.0,111.4,116.2,110.4
2023-05,127.5,126.7,132.9,125.5,121.1,113.6,117.5,154.1,160.0,135.7,128.6,117.7,130.2,119.5,105.5,106.7,105.3,111.1,75.4,88.2,120.0,121.3,111.7,117.9,111.2
2023-06,127.8,127.4,132.6,127.6,122.2,114.2,118.0,152.8,159.0,142.5,135.1,118.0,129.6,119.1,106.4,107.5,105.6,111.5,75.0,88.2,120.6,121.9,112.3,120.0,111.9
2023-07,128.5,127.6,132.4,127.2,122.7,114.7,118.4,152.8,156.6,145.5,142.0,118.2,128.6,119.1,106.8,107.8,105.8,111.8,73.8,87.5,121.0,123.1,113.0,120.9,112.2
2023-08,128.9,127.8,132.0,128.0,123.9,115.2,119.0,148.8,154.3,147.9,143.9,118.5,127.9,118.8,106.7,108.0,106.0,112.2,73.7,86.5,121.6,125.0,113.4,121.6,113.1
2023-09,129.7,127.9,131.6,130.6,125.1,115.7,119.5,147.1,152.1,150.0,147.6,119.0,127.2,119.6,107.0,108.2,106.2,112.6,73.1,86.3,122.3,124.9,114.0,122.7,114.0
2023-10,130.3,128.4,130.9,133.1,126.3,116.1,120.1,144.9,146.7,147.7,145.6,119.1,126.8,120.4,107.2,108.3,106.6,113.0,73.1,86.4,122.9,125.6,114.5,123.9,115.1
2023-11,130.6,128.9,130.7,131.1,127.2,116.6,120.5,144.6,144.0,143.5,138.8,119.1,126.1,120.7,107.6,109.0,106.8,113.3,72.3,85.0,123.7,125.8,114.8,124.4,115.9
2023-12,130.6,129.8,131.5,132.8,128.1,117.2,120.7,145.2,138.2,137.9,134.6,119.2,124.0,120.7,108.0,109.2,106.9,113.6,71.5,84.6,124.2,126.5,115.4,125.6,116.7
2024-01,131.1,130.0,131.7,135.8,128.4,117.7,121.2,144.0,137.2,141.9,135.8,119.7,123.9,120.9,107.9,109.2,107.0,114.2,70.8,84.2,124.7,126.6,116.2,127.7,117.7
2024-02,131.3,130.0,131.7,137.0,129.1,118.2,121.6,142.3,136.1,144.5,138.7,120.0,123.4,120.9,108.2,109.1,107.4,114.4,70.2,84.1,125.2,127.6,116.2,129.6,118.7
2024-03,131.8,129.5,131.8,135.8,129.6,118.7,122.1,142.7,135.0,146.6,138.5,120.0,122.5,122.2,108.4,109.2,107.6,114.8,69.8,84.1,125.7,129.0,116.8,128.9,119.9
2024-04,131.6,130.3,132.0,134.5,130.3,119.2,122.2,142.7,133.6,144.9,143.3,120.1,122.3,122.0,108.3,108.9,107.9,115.2,68.9,83.4,126.1,128.9,116.9,128.0,120.9
2024-05,131.8,130.5,132.3,134.0,131.2,119.7,122.6,141.5,131.5,142.4,141.3,120.4,121.9,122.3,108.4,108.9,108.1,115.5,68.1,82.4,126.5,129.1,117.4,130.1,122.2
2024-06,131.9,130.3,132.2,132.6,132.2,120.1,122.9,143.1,131.6,141.1,139.8,120.7,121.3,122.5,108.6,108.9,108.2,115.9,67.6,82.2,126.8,129.7,117.3,131.0,123.4
2024-07,131.9,130.7,132.5,132.8,133.4,120.5,123.2,142.8,133.0,136.6,137.0,120.5,119.8,122.4,108.4,109.3,108.5,116.4,67.2,82.1,127.3,129.2,117.8,132.0,124.2
2024-08,132.0,130.6,132.8,133.1,132.8,121.0,123.7,143.9,131.6,135.9,131.7,120.6,119.7,122.8,108.3,109.6,108.7,116.9,66.0,81.7,127.9,131.5,118.1,132.4,125.5
2024-09,132.1,131.9,132.7,133.3,133.8,121.5,124.1,142.7,131.7,135.3,130.1,120.9,119.7,122.2,108.8,109.0,108.8,117.3,65.2,81.2,128.4,130.7,118.2,132.2,126.1
2024-10,131.9,132.2,132.7,135.4,134.4,121.9,124.4,144.3,130.0,137.7,130.5,121.4,119.3,123.5,108.8,109.2,108.9,117.6,64.5,80.4,128.8,131.1,118.4,133.3,127.3
2024-11,131.8,132.4,132.7,134.9,136.2,122.3,124.5,142.9,129.9,137.1,133.2,121.6,118.1,124.6,108.6,109.7,109.1,117.8,64.6,80.8,129.3,131.1,118.6,134.3,128.1
2024-12,131.9,132.5,132.8,133.1,137.3,122.7,124.7,144.3,128.1,137.2,134.2,121.2,118.5,124.8,108.8,109.4,109.2,118.2,64.3,79.8,129.7,133.1,118.9,135.1,129.1
2025-01,132.3,132.2,133.8,135.2,137.5,123.2,125.1,142.4,128.5,140.3,136.2,121.3,119.0,126.6,108.4,109.1,109.4,118.8,63.9,78.9,130.1,133.0,119.4,134.0,130.3
2025-02,132.9,132.6,133.3,133.9,138.9,123.6,125.7,144.3,127.9,138.9,134.3,121.3,119.1,125.9,108.5,109.7,109.5,119.3,63.4,79.0,130.7,133.0,119.7,134.9,131.0
2025-03,133.3,132.7,134.0,133.9,140.1,124.0,126.0,143.7,128.2,137.5,133.6,121.3,119.5,126.7,108.2,109.7,109.8,119.4,62.5,78.8,131.2,135.1,119.6,134.6,131.6
2025-04,133.7,133.5,134.5,134.4,142.0,124.4,126.1,142.1,127.1,135.7,132.3,121.3,119.4,127.3,108.3,109.6,110.0,119.6,62.4,78.6,131.6,134.9,120.0,134.4,132.5
2025-05,133.9,133.4,134.9,134.5,142.9,124.9,126.4,142.3,125.5,131.7,128.1,121.3,119.2,126.9,108.0,109.2,110.1,119.9,61.7,78.3,132.1,134.4,120.6,135.0,132.9
2025-06,134.1,133.9,135.7,133.8,144.3,125.2,126.9,142.9,125.3,130.6,128.7,121.5,119.8,127.0,108.1,109.5,110.4,120.4,61.1,78.4,132.5,134.8,120.9,134.9,133.4
2025-07,134.2,134.9,136.8,134.4,145.8,125.6,127.4,142.0,126.9,127.8,131.2,121.9,119.7,128.1,108.7,109.4,110.7,120.8,61.2,78.3,133.0,135.3,121.6,137.1,134.2
2025-08,134.5,135.8,137.2,138.2,147.3,126.0,127.9,141.8,128.6,129.8,131.7,122.1,120.1,128.3,108.8,109.6,110.9,121.2,60.3,77.5,133.5,135.0,121.5,137.3,135.0
2025-09,135.0,135.8,137.6,137.1,148.6,126.5,128.2,142.4,127.2,133.4,130.4,122.1,122.3,128.7,108.5,109.8,111.0,121.7,60.2,77.3,133.8,135.3,121.9,137.3,135.3
2025-10,134.9,135.9,137.8,137.0,149.4,126.9,128.5,142.4,127.6,132.0,130.4,122.2,122.3,130.1,109.3,110.0,111.2,122.2,59.8,76.4,134.2,135.6,122.2,137.1,136.0
2025-11,134.7,136.7,138.2,138.8,151.3,127.3,128.6,139.4,127.5,131.1,130.2,122.1,122.1,130.1,109.1,109.9,111.1,122.6,59.1,75.5,134.7,136.8,122.7,137.4,136.9
2025-12,135.4,137.4,139.0,139.7,153.0,127.6,128.9,139.7,126.6,132.2,132.0,122.1,120.9,128.5,109.6,109.7,111.3,123.1,58.8,75.8,135.1,137.7,122.7,137.3,137.4
2026-01,135.5,137.4,139.0,140.5,153.8,128.1,129.2,140.6,123.0,133.6,133.0,122.5,121.1,128.4,109.4,109.8,111.6,123.2,58.2,75.3,135.5,138.6,122.8,138.0,137.8
2026-02,135.9,137.7,138.7,141.3,153.9,128.4,129.4,140.8,122.4,132.4,134.5,122.6,121.8,129.9,108.9,109.9,112.0,123.6,57.9,74.4,136.1,138.5,123.2,138.8,138.3
2026-03,136.1,137.9,138.4,138.2,154.5,128.8,129.8,141.5,119.8,132.8,138.7,123.0,121.4,130.2,109.7,110.1,112.1,123.9,57.5,74.4,136.3,139.4,123.6,139.5,138.8
2026-04,135.8,138.0,138.4,137.6,155.3,129.3,130.1,140.1,120.2,132.9,136.6,123.0,121.5,129.7,109.5,110.0,112.4,124.0,56.9,74.1,136.7,139.3,123.6,138.3,139.1
2026-05,136.7,138.4,138.2,138.7,155.5,129.6,130.5,142.1,119.5,138.0,136.0,123.0,120.4,128.6,109.8,110.1,112.8,124.5,57.3,74.2,137.2,140.6,124.2,138.3,139.8
2026-06,137.2,139.2,139.2,140.2,155.9,130.1,131.0,141.6,118.5,137.3,134.4,122.7,121.4,130.1,110.1,110.0,113.1,124.6,56.7,74.0,137.7,140.9,124.5,138.8,139.9
2026-07,137.1,139.8,139.6,142.5,157.0,130.5,131.4,140.6,113.7,139.4,133.7,122.9,121.4,132.3,109.5,110.0,112.9,124.8,56.6,73.5,137.9,140.6,125.0,138.2,140.4
2026-08,137.3,140.7,139.7,143.0,156.6,130.8,131.7,140.5,113.6,142.7,137.0,122.7,122.3,131.5,109.6,110.3,113.2,125.5,56.1,73.2,138.4,142.0,124.9,139.1,141.4
2026-09,137.4,140.8,140.5,142.6,156.8,131.1,132.0,140.1,113.2,145.3,138.7,123.1,123.4,130.2,109.5,110.8,113.3,126.0,55.9,73.3,139.0,140.7,125.4,139.5,141.6
2026-10,137.2,141.0,140.2,142.8,156.4,131.6,132.0,138.8,110.4,146.5,142.2,123.1,123.3,131.9,109.8,110.7,113.6,126.2,55.2,72.8,139.5,140.4,125.6,140.0,142.0
2026-11,137.3,141.0,140.6,142.7,156.7,131.9,132.4,137.0,110.5,148.0,139.2,123.2,124.0,132.3,109.8,111.0,113.7,126.7,54.7,72.7,139.9,140.5,125.9,140.8,142.0
