#!/usr/bin/env python3
"""Times a dead battery in Chromium, on largest.py's plants, where many machines outlive it."""
import json
import sys

sys.dont_write_bytecode = True
from largest import DRIVE, MACHINES, SHAPES, Chromium, judge, plant_with, serve

# The first button is for the first machine's battery.
PRESSES = [
    "Begin the shutdown", "The power is cut", "It's dead", "Yes, it's dead", "Shut down Machine",
    "Restart early", "Begin the restart", "Start Machine", "Abandon", "Abandon it",
]


def main():
    program, address = serve()

    # Each machine here is found to have lost what it needs only once the next one has been.
    chain = plant_with(lambda n: [(n + 1) % MACHINES] if n else [])
    for shape, plant in [("densest", plant_with(SHAPES["densest"])), ("chain", chain)]:
        browser = Chromium(program)
        try:
            times = browser.evaluate(address, f"({DRIVE})(...{json.dumps([PRESSES, plant])})")
        finally:
            browser.close()
        judge(shape, times)


if __name__ == "__main__":
    main()
