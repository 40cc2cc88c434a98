id,artist,title,year,medium,edition_size,rest_days
tide,Inés Okafor,Low Tide,2019,Gelatin silver print,5,90
salt,Inés Okafor,Salt Works,2021,Chromogenic print,3,180
ferry,Inés Okafor,Night Ferry,2023,Dye transfer print,3,365
birch,Tomas Lindqvist,Birch Study IV,c. 1998,Platinum print,3,60
stair,Mei Harada,"Stairwell, Osaka",2024,Pigment print,2,90
