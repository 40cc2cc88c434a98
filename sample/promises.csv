work,number,party,exhibition,starts,ends,travel_days
tide,3,aare,edges,2027-10-08,2028-01-23,14
stair,2,aare,edges,2027-10-08,2028-01-23,14
tide,5,adeyemi,,2026-12-18,,0
