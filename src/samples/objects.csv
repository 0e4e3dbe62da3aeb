number,title,ruler,year,wording,findspot
Sample 1,Granite boundary stela,Thutmose III,33,"Year 33, second month of Peret",Karnak
Sample 2,Commemorative scarab,Amenhotep III,11,"Year 11, third month of Akhet, day 1",Soleb
Sample 3,Jar label for jubilee wine,Amenhotep III,37,"Year 37, wine for the third jubilee",Malqata
Sample 4,Fragment of a boundary stela,Akhenaten,5,"Year 5, fourth month of Peret, day 13",Amarna
Sample 5,Honey jar docket,Akhenaten,17,"Year 17, honey",Amarna
Sample 6,Faience ring with a cartouche,Tutankhamun,,,Gurob
Sample 7,Ink graffito from a statue,Horemheb,27,"Year 27, first month of Shemu, day 9",Medinet Habu
Sample 8,Donation stela,Seti I,1,"Year 1, first month of Akhet",Memphis
Sample 9,Ostracon listing absent workmen,Ramesses II,40,"Year 40, fourth month of Akhet, day 17",Deir el-Medina
Sample 10,Record of a Nile flood,Shebitku,3,"Year 3, first month of Shemu, day 5",Karnak
Sample 11,Block statue of a priest,Shabaka,10,"Year 10, second month of Shemu",Thebes
Sample 12,Demotic tax receipt,Augustus,30,"Year 30 of Caesar, Pharmouthi 4",Elephantine
Sample 13,Greek lease of a date grove,Augustus,31,"Year 31 of Caesar, Mecheir 12",Tebtunis
