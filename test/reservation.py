#!/usr/bin/env python3
"""Reserves, prints, releases and changes a deadline with the built program, in several runs."""
from pathlib import Path

from session import MARK_THREE, NEXT_FALL, Session, copy_sample

copy_sample("records")
records = {path: path.read_bytes() for path in Path("records").iterdir()}


def start(today="2027-01-07"):
    return Session("records", "--today", today)


first, second = start(), start()
first.press(MARK_THREE, shows="3 marked")
first.press("rCoastlines\r\r", shows="Open, 3 copies")
first.press("p\r", shows="The list is in")
first.press("\rs", shows="3 of 11 copies free")
first.quit()
second.press(f"{NEXT_FALL}rRival\r\r", shows="reservations.csv has changed")
second.press("\rv", shows="0 reservations")
second.quit()

third = start()
third.press("v\r", shows="Open, 3 copies")
third.press("xy", shows="Open, 2 copies")
third.press("d2027-02-20\rp\r", shows="reservation-1-v2.txt")
third.press("\r", shows="Deadline 2027-02-20")
third.quit()

later = start("2027-02-20")
later.press("v", shows="2027-02-20 2 Open")
later.quit()

printed = Path("histories/reservation-1.txt").read_text(encoding="utf-8")
assert "Lender: Private collection" in printed and "Voss" not in printed, printed
assert "Deadline: 2027-02-20" in Path("histories/reservation-1-v2.txt").read_text(encoding="utf-8")
assert all(path.read_bytes() == contents for path, contents in records.items())
assert set(Path("records").iterdir()) == {*records, Path("records/reservations.csv")}
