#!/usr/bin/env python3
"""Times a dead battery in Chromium, on plants where many machines outlive it."""
import sys

sys.dont_write_bytecode = True
from plants import MACHINES, SHAPES, plant_with
from timing import fresh_page

# The first button is for the first machine's battery.
PRESSES = [
    "Begin the shutdown", "The power is cut", "It's dead", "Yes, it's dead", "Shut down Machine",
    "Restart early", "Begin the restart", "Start Machine", "Abandon", "Abandon it",
]

# Each machine here is found to have lost what it needs only once the next one has been.
CHAIN = plant_with(lambda n: [(n + 1) % MACHINES] if n else [])

for shape, plant in [("densest", plant_with(SHAPES["densest"])), ("chain", CHAIN)]:
    with fresh_page(shape) as page:
        page.time(PRESSES, plant)
