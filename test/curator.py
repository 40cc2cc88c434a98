#!/usr/bin/env python3
"""Answers a curator's request from the sample gallery, with the built program."""
from pathlib import Path
from textwrap import indent

from session import DOWN, NEXT_FALL, OKAFOR, SAMPLE, Session, copy_sample

# First comes the example in README.md, key for key.
copy_sample("gallery")
session = Session("gallery", "--today", "2027-01-07")
session.press(OKAFOR, shows="11 copies")
session.press(NEXT_FALL, shows="6 of 11 copies free")
session.press(f" {DOWN} ", shows="2 marked")
session.press("rCoastlines\r\r", shows="Open, 2 copies")
session.press("p\r", shows="The list is in")
session.press("\r", shows="Deadline 2027-02-06")
session.quit()

readme = (SAMPLE.parent / "README.md").read_text(encoding="utf-8")
curator_list = Path("histories/reservation-1.txt").read_text(encoding="utf-8")
assert f":\n\n{indent(curator_list, '    ')}\n" in readme and curator_list.count("Lender") == 2, curator_list

session = Session(SAMPLE, "--today", "2027-01-07")
session.press(OKAFOR, shows="11 copies")
session.press(NEXT_FALL, shows="6 of 11 copies free")
session.press("d2028-03\r\x1b[200~2028-05\x1b[201~\r14\r", shows="2028-03-01 to 2028-05-31, plus 14 days")
session.press("\r", shows="Margit Voss (private)")
session.press("p\r", shows="The history is in")
session.press("\r", shows="Custody")
session.quit()

printed = Path("histories/ines-okafor-low-tide-1.txt").read_text(encoding="utf-8")
assert "2020-11-20 to 2024-04-15  Private collection" in printed, printed
assert "Voss" not in printed, printed
