name,latitude,longitude
Nairobi,-1.3,36.8
Addis Ababa,9.0,38.7
Dar es Salaam,-6.8,39.3
Mogadishu,2.0,45.3
Kampala,0.3,32.6
Khartoum,15.6,32.5
Lusaka,-15.4,28.3
Antananarivo,-18.9,47.5
Aden,12.8,45.0
Kinshasa,-4.3,15.3
Cairo,30.0,31.2
Lagos,6.5,3.4
Dakar,14.7,-17.4
Algiers,36.7,3.1
Johannesburg,-26.2,28.0
Cape Town,-33.9,18.4
London,51.5,-0.1
Madrid,40.4,-3.7
Rome,41.9,12.5
Stockholm,59.3,18.1
Istanbul,41.0,29.0
Moscow,55.8,37.6
Tehran,35.7,51.4
Dubai,25.2,55.3
Delhi,28.6,77.2
Mumbai,19.1,72.9
Dhaka,23.8,90.4
Bangkok,13.8,100.5
Jakarta,-6.2,106.8
Manila,14.6,121.0
Beijing,39.9,116.4
Tokyo,35.7,139.7
Perth,-32.0,115.9
Sydney,-33.9,151.2
Auckland,-36.8,174.8
Honolulu,21.3,-157.9
Anchorage,61.2,-149.9
Vancouver,49.3,-123.1
Los Angeles,34.1,-118.2
Chicago,41.9,-87.6
New York,40.7,-74.0
Mexico City,19.4,-99.1
Bogotá,4.7,-74.1
Lima,-12.0,-77.0
São Paulo,-23.6,-46.6
Santiago,-33.4,-70.7
Buenos Aires,-34.6,-58.4
