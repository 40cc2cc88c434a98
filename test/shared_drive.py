#!/usr/bin/env python3
"""Keeps the reservations on another drive, by a link, and then takes that drive away."""
import os
import subprocess
from pathlib import Path

from session import MARK_THREE, NEXT_FALL, OKAFOR, Session, copy_sample

ARGUMENTS = ["records", "--today", "2027-01-07"]

copy_sample("records")
link, drive = Path("records/reservations.csv"), Path("drive").resolve()


def check_that_it_will_not_start():
    before = set(Path().rglob("*"))
    run = subprocess.run([os.environ["PROGRAM"], *ARGUMENTS], capture_output=True, text=True, timeout=50)
    assert run.returncode == 1 and "reservations.csv" in run.stderr, run
    assert set(Path().rglob("*")) == before


session = Session(*ARGUMENTS)
session.press(f"{MARK_THREE}rCoastlines\r\r", shows="Open, 3 copies")
session.quit()

drive.mkdir()
link.rename(drive / link.name)
link.symlink_to(drive / link.name)
session = Session(*ARGUMENTS)
session.press(OKAFOR + NEXT_FALL, shows="3 of 11 copies free")
session.press("vd2027-02-20\r", shows="2027-02-20 3 Open")
session.quit()
assert link.is_symlink() and "2027-02-20" in link.read_text()

drive.rename("away")
check_that_it_will_not_start()
drive.mkdir()
check_that_it_will_not_start()

link.unlink()
session = Session(*ARGUMENTS)
session.press(OKAFOR + NEXT_FALL, shows="6 of 11 copies free")
session.quit()
