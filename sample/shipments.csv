work,number,shipper,from,to,departs,arrives
tide,1,swift,halden,voss,2021-02-08,2021-02-10
tide,1,meridian,voss,northgate,2024-01-29,2024-02-02
tide,1,meridian,northgate,corvid,2024-07-02,2024-07-05
tide,2,swift,halden,adeyemi,2021-05-17,2021-05-18
tide,2,meridian,adeyemi,northgate,2026-10-09,2026-10-12
salt,1,swift,halden,vault,2022-03-01,2022-03-01
ferry,1,swift,halden,corvid,2026-06-01,2026-06-02
ferry,2,meridian,halden,adeyemi,2027-01-05,
birch,1,swift,halden,voss,2023-04-03,2023-04-04
birch,2,meridian,vault,northgate,2026-10-09,2026-10-12
salt,2,meridian,halden,northgate,2024-02-03,2024-02-06
salt,2,meridian,northgate,halden,2024-07-02,2024-07-05
