# Africa
-5.9,35.8 -5.3,35.9 -4.4,35.2 -2.2,35.1 0,35.9 1.3,36.5 3,36.8 5.3,36.7 6.4,37.1 8.6,36.9 9.8,37.3
11.1,37 10.5,36.2 11.1,35.2 10.1,34.2 11.1,33.3 13.2,32.9 15.2,32.3 15.7,31.4 18,30.8 19.1,30.3
20.1,31 20,32.1 21.7,32.9 23.1,32.6 23.3,32.2 25.2,31.6 27.3,31.4 29,30.8 31,31.6 32.3,31.2
32.5,29.9 32.7,28.9 33.8,27.2 35.7,24 35.6,23.2 36.9,22 37.2,19.6 38.6,18 39.5,15.6 41.2,14.6
43.1,12.7 43.4,12 42.7,11.6 43.2,11.5 44.3,10.4 45.8,10.8 47.4,11.2 49.2,11.3 50.8,12 51.3,11.8
51.1,10.4 49.8,7.9 48,4.5 46.4,2.8 45.3,2 43.5,0.6 42.5,-0.4 41.5,-1.7 40.9,-2.3 40.2,-2.7 40.1,-3.3
39.7,-4.1 39.1,-5.1 38.8,-6.1 39.5,-7 39.3,-8.3 39.7,-10 40.5,-10.5 40.5,-13 40.8,-14.8 39.9,-16.2
37,-17.9 36.2,-18.9 34.8,-19.8 35.5,-22.1 35.5,-24.1 33,-25.4 32.6,-26 32.9,-26.2 32.4,-28.5
31,-29.9 30,-31.3 27.9,-33 25.7,-34 22.2,-34.1 20,-34.8 18.4,-34.2 17.9,-32.9 18.3,-31.9 16.5,-28.6
15.2,-26.7 14.5,-22.9 13.4,-20.9 11.8,-18 11.8,-15.8 12.5,-13.4 13.6,-12.4 13.8,-11 13.1,-9.1
13.4,-8.5 12.3,-6.1 11.8,-4.8 9.6,-2.4 8.7,-0.7 9.4,0.4 9.9,3 9.5,3.9 8.5,4.6 6.1,4.3 5.3,5.5
4.4,6.3 1.2,6.1 -2.1,4.7 -4,5.2 -5.9,5 -7.6,4.4 -9,5 -10.8,6.3 -12.5,7.4 -13.3,8.5 -13.7,9.5
-15,10.9 -16.7,12.4 -16.7,13.8 -17.5,14.7 -16.5,16 -16,18.1 -16.3,20 -17.1,20.9 -16,23.7 -14.5,26.1
-12.9,27.9 -11.4,28.2 -9.6,30.3 -9.8,31.5 -8.5,33.3 -6.8,34
# Madagascar
49.3,-12 50.2,-14.2 50.4,-15.7 49.7,-15.5 49.4,-18.1 48.3,-21.3 47.1,-24.9 45.2,-25.6 44,-24.9
43.3,-22.1 44.4,-19.9 44,-17.4 44.5,-16.2 46.3,-15.7 47.7,-14.6 48,-13.6 48.8,-13.2
# Socotra
53.4,12.7 54.5,12.6 54.1,12.3 53.6,12.3
# Lake Victoria
32,0 33.2,0.4 34,0.2 34.2,-0.3 34.7,-0.2 34.1,-0.7 33.9,-1.4 33.3,-2.1 33.8,-2.2 32.9,-2.5 31.8,-2.7
31.7,-2 31.8,-0.9
# Lake Turkana
36,4.5 36.2,4.5 36.3,3.3 36.7,2.7 36.6,2.4 36.1,3.1 35.9,3.6
# Lake Tanganyika
29.2,-3.4 29.4,-3.4 29.7,-4.9 29.9,-6.3 30.5,-7 31.2,-8.7 30.5,-8.5 30.1,-7.3 29.2,-6 29.1,-4.6
# Lake Malawi
34,-9.5 34.6,-10.2 34.9,-11.5 34.8,-13 35.2,-14.3 34.6,-14.1 34.3,-12.9 34,-12.1 34.3,-11.4
# Eurasia
32.3,31.2 34.2,31.3 35.5,33.9 36.1,36.7 32.8,36 30.7,36.8 29.7,36.2 27.3,37 26.2,39.5 26,40.8
22.7,40.5 24,37.7 22.5,36.4 21.2,38.3 19.4,40.4 19.5,41.8 16,43.5 13.7,45.7 12.3,45.3 12.5,44
14.7,42.1 18.5,40.1 16.9,40.4 17.1,39 15.8,37.9 15.7,40 12.2,41.7 10.2,43.9 8.8,44.4 6.2,43.1
3.9,43.5 3.1,41.8 0.9,41 -0.3,39.5 0.2,38.7 -2.1,36.7 -5.6,36 -6.8,37.2 -8.9,37 -9.5,38.8 -8.7,41.1
-9.2,43.1 -7.8,43.7 -1.7,43.4 -1.2,46.1 -4.7,48.4 -1.5,48.7 1.6,50.9 4.8,53 8.7,53.8 8.2,56.8
10.5,57.6 10.3,54.4 14.3,53.9 21,55.3 21.6,57.4 24.3,57.2 23.6,59.3 30,60 22.5,60 21.3,62.8
25.3,65.1 22.3,65.8 17.3,62 18.8,59.8 16.7,58.4 16,56.2 12.9,55.4 10.6,59.5 7.5,58 5.2,59.4 5.1,62.2
11,65 15.5,68.7 25.7,71.1 33,69.3 41,67.3 38.5,66.1 32.5,67 37,63.9 44,66.2 54,68.8 67,68.7 70,73
80,72.5 87,75 104,77.7 113,76 113,73.6 128,73 131,70.8 141,72.8 160,69.6 176,69.8 -170,66.1
-173,64.3 -179,65.8 179,62.4 164,59.9 162,54.8 156.7,51 155.7,56 163,61.7 155,59.3 142.5,59.2
135.5,54.8 141.3,53.1 140.2,48.5 135,43.4 131,42.9 127.5,39.7 129.4,35.5 126.4,34.4 126.6,37.5
124.3,39.9 121,40.8 117.7,39 119.2,37.1 122.5,37.3 119.3,35 121.9,30.9 119.6,25.7 116.5,22.9
110.2,20.4 108.5,21.7 105.7,19 108.9,15.2 109.2,11.7 104.9,8.6 104.8,10.3 100.5,13.5 99.2,10.2
103.4,4.9 104.2,1.4 101.3,2.9 98.3,8 98.6,12.5 97.2,17.1 94.3,16 91.5,22.7 87,21.4 82.3,16.6
80.2,15.6 79.8,10.3 77.5,8.1 74.8,12.9 72.8,19 72.6,21.9 70.8,20.7 66.6,25.3 57.4,25.7 56.4,27.1
54.6,26.5 51.5,27.9 50,30.2 48,30 48.8,27.6 50.8,24.8 51.3,26.1 51.7,24 54,24.1 56.3,26.3 56.8,24.2
58.7,23.5 59.8,22.4 57.8,20.2 57.8,19 55.2,17 52.3,16.3 52.2,15.6 49.1,14.5 48,14 45,12.8 43.5,12.7
42.7,15.3 42.6,16.8 40.8,19.7 39.1,21.4 38.4,23.8 35.1,28.1 34.6,28.1 34.9,29.5 34.2,27.8 33.2,28.6
32.5,29.9
# Black Sea
28,43.2 30.8,46.5 33.5,46 33.7,44.4 36.7,45.2 41.6,42.4 41.4,41.4 38.3,40.9 35,42 31.2,41.1 29,41.2
# Caspian Sea
46.8,44.6 49,46.3 53,46.9 53,45.3 50.4,44.5 52.7,42.5 53.9,37 50.4,37.1 48.9,38.4 49.8,40.6
# Britain
-5.7,50 -3,51.4 -5.2,51.8 -3,53.8 -6,56.3 -5,58.6 -3,58.6 -1.8,57.5 -2.6,56.1 0.2,53.4 1.7,52.7
1.3,51.1
# Ireland
-10.2,51.8 -10,54.2 -7.3,55.3 -5.5,54.5 -6.3,52.2
# Iceland
-22.7,63.9 -24,65.6 -16.2,66.5 -13.6,65.1 -18.7,63.4
# Sicily
12.5,38 15.6,38.3 15.1,36.7
# Sri Lanka
80.1,9.8 81.9,7.2 81.5,6.3 80.2,6 79.7,8.1
# Japan
130.7,31.1 129.7,33.3 132.7,35.5 136,35.7 139.5,38.3 140,42.5 141.8,45.5 145.5,43.3 141.2,41.8
142,39.5 140.7,35.5 135.8,33.5 132.1,33
# Taiwan
120.1,23.4 121.6,25.3 121.9,24.7 120.8,22
# Luzon
120.7,18.5 122.3,18.4 121.7,14.9 124.1,12.7 120.7,13.8 119.8,16.2
# Mindanao
122,7 125.5,9.8 126.5,7.2 125.4,5.6 123.7,7.7
# Sumatra
95.3,5.6 97.5,5.2 103.7,0.2 106,-3.1 105.7,-5.8 102.3,-4 98.7,1.7
# Java
106,-6 112.6,-6.9 114.5,-8.7 106.4,-7.3
# Borneo
109,1.3 113,3.1 116.9,7 119.2,5.2 117.4,3.5 118.9,0.9 116,-4 110.2,-2.9
# Sulawesi
120.2,0.9 125,1.6 120.5,-0.7 123.3,-0.8 121.5,-1.9 123,-4.5 120.6,-2.7 120.4,-5.6 119.4,-5.5
118.8,-2.8
# New Guinea
131,-1.2 134,-0.8 135.2,-3.3 138,-1.6 144.5,-3.9 150.6,-10.5 144.3,-7.6 142.7,-9.3 138,-8.3 138,-5.4
133,-4
# Australia
114,-21.9 121,-19.6 126,-14 129.6,-15 131,-12.2 136.8,-12.2 135.5,-15 140.8,-17.6 142.4,-10.8
146.3,-18.9 153,-25.2 153.4,-29.4 150,-37.5 146.3,-39 140.8,-38 137.8,-33 135.6,-34.8 131.2,-31.5
124,-33 118,-35.1 115,-34.2 115.7,-31.6
# Tasmania
144.7,-40.7 148.3,-40.9 147.9,-43.2 146,-43.5
# North Island
172.8,-34.5 176,-37.6 178.5,-37.7 175.3,-41.6 173.8,-39.4 174.7,-37.3
# South Island
172.7,-40.5 174.3,-41.7 171.3,-44.4 169.4,-46.6 166.5,-45.9
# Americas
-168,65.6 -156.6,71.3 -136,69 -128,70.2 -108,68 -95,68 -94,72 -82,68.5 -94.5,60.5 -92.5,57
-82.3,55.1 -80,51.2 -76.6,56.5 -78,62.4 -69.6,61 -68,58.5 -64.6,60.3 -55.8,52.2 -60,50.2 -66.5,50.1
-64.5,46.2 -60,46 -70,43.7 -70,41.6 -74,40.6 -75.6,35.3 -81.4,31 -80.3,25.3 -82.7,27.8 -84,30.1
-94,29.6 -97.4,27.4 -97.7,22 -94.5,18.1 -91,19 -90.3,21.1 -86.9,21.4 -88.7,15.8 -83.3,15 -83.7,11
-81.3,8.8 -79,9.6 -76.8,8.4 -74.9,11.1 -71.7,12.4 -68,10.5 -62,10.7 -57.2,6 -51.5,4.3 -50,0
-44.5,-2.5 -40,-2.9 -35.2,-5.4 -35,-9 -38.9,-13.2 -39.7,-19.3 -42,-23 -48.4,-25.7 -48.8,-28.6
-54,-34.7 -58.3,-34.3 -57.5,-38 -62.2,-39 -67.5,-46 -65.8,-47.6 -69,-51.5 -65.3,-54.8 -69,-55.5
-75,-52 -73.3,-42 -71.5,-32 -70.2,-18.6 -76,-14.3 -81.2,-5.5 -80,0.8 -77.2,4 -79,8.9 -80.5,7.3
-85.7,10.2 -87.5,13 -94.6,16.2 -96.5,15.7 -105.4,19.8 -106,22.8 -114.7,31.7 -109.6,23 -114.7,27.6
-117.2,32.7 -120.6,34.6 -124.3,40.3 -124,48 -134,57.8 -147,61 -163,54.8 -157.6,58.7 -165.7,61
-161,64.5
# Cuba
-84.9,21.9 -81.5,23.1 -74.2,20.2 -77.7,19.9 -78.8,21.6
# Hispaniola
-74.4,18.4 -72.8,19.9 -69.9,19.6 -68.4,18.5 -71.4,17.7
# Newfoundland
-59.3,47.7 -55.7,51.6 -52.7,47.3
# Baffin Island
-89,71 -80,73.7 -68,70.3 -61.5,66.7 -65.5,62 -78,64.5 -73,67.5 -78,70
# Greenland
-73,78.2 -60,82 -32,83.5 -13,81.4 -22,70.3 -40,65 -43.5,59.9 -48.5,61 -53.8,67 -58.5,75.5
# Antarctica
20,-70 38,-69.7 55,-66 73,-69.5 95,-66.3 120,-66.7 145,-67 170,-71.5 165,-77.7 -165,-78.3 -150,-76.5
-125,-74 -100,-73 -75,-72.5 -67,-67 -57,-63.3 -62,-68 -60,-75 -35,-78 -15,-72 0,-70
