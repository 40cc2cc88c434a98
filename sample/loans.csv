work,number,party,exhibition,starts,ends,travel_days
tide,1,northgate,coast,2024-02-10,2024-06-30,7
salt,2,northgate,coast,2024-02-10,2024-06-30,7
stair,1,halden,winter,2025-11-14,2026-01-17,0
ferry,1,corvid,dark,2026-06-05,2026-09-27,4
tide,2,northgate,north,2026-10-16,2027-02-28,7
birch,2,northgate,north,2026-10-16,2027-02-28,7
salt,2,aare,earth,2027-03-19,2027-06-27,14
