work,number,since,owner,holder
tide,1,2020-03-02,okafor,halden
tide,2,2020-03-02,okafor,halden
tide,3,2020-03-02,okafor,halden
tide,4,2022-01-10,okafor,halden
tide,5,2022-01-10,okafor,halden
salt,1,2021-09-01,okafor,halden
salt,2,2021-09-01,okafor,halden
salt,3,2021-09-01,okafor,halden
ferry,1,2023-06-12,okafor,halden
ferry,2,2023-06-12,okafor,halden
ferry,3,2023-06-12,okafor,okafor
birch,1,2018-05-04,halden,halden
birch,2,2018-05-04,halden,vault
stair,1,2024-10-01,halden,halden
stair,2,2024-10-01,halden,halden
