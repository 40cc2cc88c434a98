work,number,date,seller,buyer
tide,1,2020-11-20,okafor,voss
tide,1,2024-04-15,voss,corvid
tide,2,2021-05-07,okafor,adeyemi
tide,3,2022-09-30,okafor,halden
tide,2,2026-12-04,adeyemi,voss
salt,1,2022-02-18,okafor,voss
ferry,2,2026-12-18,okafor,adeyemi
birch,1,2023-03-24,halden,voss
