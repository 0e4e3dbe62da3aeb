chronology,ruler,start,era,length
Sample High,Thutmose III,1504,bce,54
Sample High,Amenhotep II,1453,bce,35
Sample High,Thutmose IV,1419,bce,34
Sample High,Amenhotep III,1386,bce,38
Sample High,Akhenaten,1360,bce,17
Sample High,Tutankhamun,1341,bce,10
Sample High,Ay,1332,bce,4
Sample High,Horemheb,1329,bce,27
Sample High,Ramesses I,1303,bce,2
Sample High,Seti I,1302,bce,13
Sample High,Ramesses II,1290,bce,67
Sample High,Merenptah,1224,bce,10
Sample High,Shabaka,716,bce,15
Sample High,Shebitku,702,bce,13
Sample High,Taharqa,690,bce,27
Sample High,Augustus,30,bce,44
Sample High,Tiberius,14,ce,24
Sample Middle,Thutmose III,1479,bce,54
Sample Middle,Amenhotep II,1427,bce,28
Sample Middle,Thutmose IV,1400,bce,11
Sample Middle,Amenhotep III,1390,bce,39
Sample Middle,Akhenaten,1352,bce,17
Sample Middle,Tutankhamun,1336,bce,10
Sample Middle,Ay,1327,bce,5
Sample Middle,Horemheb,1323,bce,29
Sample Middle,Ramesses I,1295,bce,2
Sample Middle,Seti I,1294,bce,16
Sample Middle,Ramesses II,1279,bce,67
Sample Middle,Merenptah,1213,bce,11
Sample Middle,Shabaka,721,bce,15
Sample Middle,Shebitku,707,bce,18
Sample Middle,Taharqa,690,bce,27
Sample Middle,Augustus,30,bce,44
Sample Middle,Tiberius,14,ce,24
Sample Low,Thutmose III,1468,bce,54
Sample Low,Amenhotep II,1415,bce,31
Sample Low,Thutmose IV,1385,bce,10
Sample Low,Amenhotep III,1376,bce,38
Sample Low,Akhenaten,1339,bce,17
Sample Low,Tutankhamun,1319,bce,10
Sample Low,Ay,1310,bce,5
Sample Low,Horemheb,1306,bce,15
Sample Low,Ramesses I,1292,bce,3
Sample Low,Seti I,1290,bce,12
Sample Low,Ramesses II,1279,bce,67
Sample Low,Merenptah,1213,bce,11
Sample Low,Shabaka,705,bce,16
Sample Low,Shebitku,714,bce,10
Sample Low,Taharqa,690,bce,27
