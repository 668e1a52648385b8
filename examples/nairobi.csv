name,latitude,longitude,cash,reserve,deposits,withdrawals,opens,closes
Gikomba,-1.2833,36.8389,265000,40000,180000;165000;190000,95000;90000;103000,6:00,15:00
Eastleigh,-1.2741,36.8510,210000,50000,150000;171000;162000,120000;111000;114000,,
Westlands,-1.2676,36.8108,150000,40000,90000;84000;96000,60000;63000;60000,9:00,18:00
Kawangware,-1.2860,36.7450,32000,30000,21000;18000;24000,96000;105000;111000,,
Kibera,-1.3133,36.7878,18000,30000,30000;27000;33000,108000;120000;129000,7:00,19:00
Kangemi,-1.2650,36.7480,45000,25000,24000;21000;27000,75000;84000;90000,,11:00
Mathare,-1.2610,36.8580,26000,25000,15000;18000;12000,69000;72000;81000,,
Kasarani,-1.2210,36.8970,135000,30000,72000;66000;78000,54000;57000;51000,9:00,
Githurai,-1.2030,36.9130,38000,30000,33000;30000;36000,102000;114000;120000,14:00,20:00
Kayole,-1.2760,36.9150,22000,30000,27000;24000;30000,90000;99000;96000,,
Pipeline,-1.3150,36.8950,41000,30000,36000;39000;33000,87000;93000;99000,,
South B,-1.3100,36.8370,118000,30000,63000;60000;66000,51000;48000;54000,8:30,17:00
