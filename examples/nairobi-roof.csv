bearing,elevation,name
0,4,
22,5,
22,27,Library
51,29,Library
51,6,
80,4,Jacarandas
92,13,Jacarandas
104,15,Jacarandas
116,5,
138,6,
138,48,University tower
156,48,University tower
156,11,City centre
176,16,City centre
188,9,
215,5,Ngong Hills
240,3,
262,4,
262,36,Water tank
274,36,Water tank
274,5,
300,5,
300,18,Halls
332,16,Halls
332,4,
