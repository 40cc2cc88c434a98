#!/usr/bin/env python3
"""Browses a gallery of 100,000 copies, each of which has been sold, lent and shipped twice."""
from contextlib import ExitStack
from pathlib import Path

from session import DOWN, NEXT_FALL, SAMPLE, Session

WORKS, EDITION_SIZE, COLLECTORS, ARTISTS = 20_000, 5, 10_000, 1_000

Path("records").mkdir()
with ExitStack() as stack:
    files = {}
    for path in SAMPLE.glob("*.csv"):
        files[path.stem] = stack.enter_context(open(f"records/{path.name}", "w"))
        print(path.read_text(encoding="utf-8").splitlines()[0], file=files[path.stem])

    def add(name, line):
        print(line, file=files[name])

    add("parties", "gallery,Gallery,no,yes\nmuseum,Museum,no,no\nvan,Van,no,no")
    add("exhibitions", "past,Past,museum,2024-01-01,2024-03-01")
    for collector in range(COLLECTORS):
        add("parties", f"c{collector},Collector {collector},yes,no")
    for work in range(WORKS):
        add("works", f"w{work},Artist {work % ARTISTS:03},Title {work},2020,Print,{EDITION_SIZE},90")
        add("promises", f"w{work},1,museum,,2027-10-01,2027-10-31,7")
        for number in range(1, EDITION_SIZE + 1):
            piece = f"w{work},{number}"
            add("copies", f"{piece},2020-01-01,gallery,gallery")
            add("sales", f"{piece},2021-01-01,gallery,c{work % COLLECTORS}")
            add("loans", f"{piece},museum,past,2024-01-01,2024-03-01,7")
            add("shipments", f"{piece},van,museum,gallery,2024-03-02,2024-03-04")
            add("shipments", f"{piece},van,gallery,museum,2023-12-27,2023-12-29")

# Every work has a reservation of its second copy, for the spring.
with open("records/reservations.csv", "w") as file:
    print("reservation,name,opens,closes,travel_days,deadline,work,number,released", file=file)
    for work in range(WORKS):
        print(f"{work // 100 + 1},Spring,2027-03-01,2027-03-31,7,2027-02-06,w{work},2,", file=file)

session = Session("records", "--today", "2027-01-07", "--out", "printed")
session.press(NEXT_FALL, shows="80,000 of 100,000 copies free")
session.press("o", shows="10,001 owners")
session.press("se\r", shows="Past 100,000 copies")
session.press("sa999\r", shows="80 of 100 copies free")
session.press("\r\r", shows="Owned, Has it")
session.press("p\r", shows="The history is in")
session.press("\r", shows="Connection")
session.press("sa\r", shows="80,000 of 100,000 copies free")
session.press("rFall\r\r", shows="Reservation 201")
session.press("sv", shows="201 reservations")
session.press(f"{DOWN}p\r", shows="The list is in")
session.press("\rxy", shows="200 reservations")
session.press("s", shows="79,999 of 100,000 copies free")

# The very last row changes, and its file keeps its size.
promises = Path("records/promises.csv")
promises.write_text(promises.read_text()[:-2] + "8\n")
session.press("p\r", shows="promises.csv has changed")
session.press("\r", shows="copies free")
session.quit()

history, curator_list = sorted(Path("printed").iterdir())
assert "Private collection" in history.read_text() and "Collector" not in history.read_text()
assert curator_list.read_text().count("Lender: Private collection") == 100
assert "Collector" not in curator_list.read_text()

# One lapsed reservation of every copy is given more time.
with open("records/reservations.csv", "w") as file:
    print("reservation,name,opens,closes,travel_days,deadline,work,number,released", file=file)
    for work in range(WORKS):
        for number in range(1, EDITION_SIZE + 1):
            print(f"1,All,2027-03-01,2027-03-31,7,2027-01-06,w{work},{number},", file=file)

session = Session("records", "--today", "2027-01-07")
session.press("d2027-03\r2027-03\r\r", shows="100,000 of 100,000 copies free")
session.press("vd2027-02-20\r", shows="2027-02-20 100,000 Open")
session.quit()
assert Path("records/reservations.csv").read_text().count("2027-02-20") == WORKS * EDITION_SIZE
