#!/usr/bin/env python3
"""Reserves copies and prints their list with the built program, while a second run is open."""
import shutil
from pathlib import Path

from session import Session

DOWN, FALL = "\x1b[B", "d2027-09\r2027-11\r\r"

sample = Path(__file__).resolve().parent.parent / "sample"
shutil.copytree(sample, "records", ignore=shutil.ignore_patterns("reservations.csv"))
records = {path: path.read_bytes() for path in Path("records").iterdir()}


def start():
    return Session("records", "--today", "2027-01-07")


first, second = start(), start()
first.press(f"aokafor\r{FALL} {DOWN} {DOWN * 4} ", shows="3 marked")
first.press("rCoastlines\r\r", shows="Open, 3 copies")
first.press("p\r", shows="The list is in")
first.press("\rs", shows="3 of 11 copies free")
first.quit()
second.press(f"{FALL}rRival\r\r", shows="reservations.csv has changed")
second.press("\rv", shows="0 reservations")
second.quit()

third = start()
third.press("v\r", shows="Open, 3 copies")
third.press("xy", shows="Open, 2 copies")
third.quit()

printed = Path("histories/reservation-1.txt").read_text(encoding="utf-8")
assert "Lender: Private collection" in printed and "Voss" not in printed, printed
assert all(path.read_bytes() == contents for path, contents in records.items())
assert set(Path("records").iterdir()) == {*records, Path("records/reservations.csv")}
