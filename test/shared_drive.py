#!/usr/bin/env python3
"""Keeps the reservations on another drive, by a link, and then takes that drive away."""
import os
import shutil
import subprocess
from pathlib import Path

from session import Session

DOWN, FALL = "\x1b[B", "aokafor\rd2027-09\r2027-11\r\r"
ARGUMENTS = ["records", "--today", "2027-01-07"]

sample = Path(__file__).resolve().parent.parent / "sample"
shutil.copytree(sample, "records", ignore=shutil.ignore_patterns("reservations.csv"))
link, drive = Path("records/reservations.csv"), Path("drive").resolve()


def check_that_it_will_not_start():
    before = set(Path().rglob("*"))
    run = subprocess.run([os.environ["PROGRAM"], *ARGUMENTS], capture_output=True, text=True, timeout=50)
    assert run.returncode == 1 and "reservations.csv" in run.stderr, run
    assert set(Path().rglob("*")) == before


session = Session(*ARGUMENTS)
session.press(f"{FALL} {DOWN} {DOWN * 4} rCoastlines\r\r", shows="Open, 3 copies")
session.quit()

drive.mkdir()
link.rename(drive / link.name)
link.symlink_to(drive / link.name)
session = Session(*ARGUMENTS)
session.press(FALL, shows="3 of 11 copies free")
session.press("vd2027-02-20\r", shows="2027-02-20 3 Open")
session.quit()
assert link.is_symlink() and "2027-02-20" in link.read_text()

drive.rename("away")
check_that_it_will_not_start()
drive.mkdir()
check_that_it_will_not_start()

link.unlink()
session = Session(*ARGUMENTS)
session.press(FALL, shows="6 of 11 copies free")
session.quit()
