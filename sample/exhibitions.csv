id,title,venue,opens,closes
coast,The Working Coast,northgate,2024-02-10,2024-06-30
winter,Winter Selection,halden,2025-11-14,2026-01-17
dark,After Dark,corvid,2026-06-05,2026-09-27
north,Northern Light,northgate,2026-10-16,2027-02-28
earth,Salt of the Earth,aare,2027-03-19,2027-06-27
edges,Edges of Land,aare,2027-10-08,2028-01-23
