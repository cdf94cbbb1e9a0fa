#!/usr/bin/env python3
"""Times a shutdown and an early restart in Chromium, on each shape of plant."""
import sys

sys.dont_write_bytecode = True
from plants import SHAPES, plant_with
from timing import fresh_page

EARLY_RESTART = [
    "Begin the shutdown", "The power is cut", "Shut down Machine", "is off", "Restart early",
    "Begin the restart", "Start Machine", "is up", "Compare with before", "Finish",
]

for shape, relies_on in SHAPES.items():
    with fresh_page(shape) as page:
        page.time(EARLY_RESTART, plant_with(relies_on))
