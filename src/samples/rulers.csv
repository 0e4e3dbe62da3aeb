name,dynasty,spellings
Thutmose III,Dynasty 18,Tuthmosis III;تحتمس الثالث
Amenhotep II,Dynasty 18,Amenophis II;أمنحتب الثاني
Thutmose IV,Dynasty 18,Tuthmosis IV;تحتمس الرابع
Amenhotep III,Dynasty 18,Amenophis III;أمنحتب الثالث
Akhenaten,Dynasty 18,Amenhotep IV;أخناتون
Tutankhamun,Dynasty 18,Tutankhaten;توت عنخ آمون
Ay,Dynasty 18,Aya;آي
Horemheb,Dynasty 18,Haremhab;حورمحب
Ramesses I,Dynasty 19,Ramses I;رمسيس الأول
Seti I,Dynasty 19,Sethos I;سيتي الأول
Ramesses II,Dynasty 19,Ramses II;رمسيس الثاني
Merenptah,Dynasty 19,Merneptah;مرنبتاح
Shabaka,Dynasty 25,Shabaqo;شباكا
Shebitku,Dynasty 25,Shabataka;شبتكو
Taharqa,Dynasty 25,Taharqo;طهارقة
Augustus,Roman,Octavian;أغسطس
Tiberius,Roman,تيبيريوس
