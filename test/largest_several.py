#!/usr/bin/env python3
"""Times a shutdown in Chromium, with several machines at once and a scheduled cut."""
import datetime
import sys

sys.dont_write_bytecode = True
from plants import SHAPES, plant_with
from timing import fresh_page

PRESSES = [
    "Checklist", "Begin the shutdown", "Shut down (these|Machine)", "is off",
    "Change machines at once", "Recalculate", "The power is cut", "Abandon", "Abandon it",
]

soon = datetime.datetime.now(datetime.timezone.utc) + datetime.timedelta(minutes=30)
for shape, at_once in [("unconnected", 200), ("shared core", 2), ("densest", 8)]:
    plant = {**plant_with(SHAPES[shape]), "at_once": at_once, "scheduled_cut": soon.isoformat()}
    with fresh_page(f"{shape}, {at_once} at once") as page:
        page.time(PRESSES, plant)
        if shape == "densest" and page.count_stalls() >= 3:
            sys.exit("Prepare stalls at each tick of its clock.")
