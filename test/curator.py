#!/usr/bin/env python3
"""Answers a curator's request from the sample gallery, with the built program."""
from pathlib import Path

from session import Session

sample = Path(__file__).resolve().parent.parent / "sample"
session = Session(sample, "--today", "2027-01-07")
session.press("", shows="Low Tide")
session.quit()
