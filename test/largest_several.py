#!/usr/bin/env python3
"""Times largest.py's plants in Chromium, with several machines at once and a scheduled cut."""
import datetime
import json
import sys

sys.dont_write_bytecode = True
from largest import DRIVE, SHAPES, Chromium, judge, plant_with, serve

PRESSES = [
    "Checklist", "Begin the shutdown", "Shut down (these|Machine)", "is off",
    "Change machines at once", "Recalculate", "The power is cut", "Abandon", "Abandon it",
]

# Counts how often the page stalls in three seconds of being left alone.
STALLS = """async () => {
  let stalls = 0
  for (let waits = 0; waits < 60; waits++) {
    const began = performance.now()
    await new Promise(done => setTimeout(done, 50))
    if (performance.now() - began > 400) stalls++
  }
  return stalls
}"""


def main():
    program, address = serve()
    soon = datetime.datetime.now(datetime.timezone.utc) + datetime.timedelta(minutes=30)
    for shape, at_once in [("unconnected", 200), ("shared core", 2), ("densest", 8)]:
        plant = {**plant_with(SHAPES[shape]), "at_once": at_once, "scheduled_cut": soon.isoformat()}
        browser = Chromium(program)
        try:
            times = browser.evaluate(address, f"({DRIVE})(...{json.dumps([PRESSES, plant])})")
            if shape == "densest":
                idle = f"({DRIVE})([]).then({STALLS})"
                if browser.evaluate(address, idle) >= 3:
                    sys.exit("Prepare stalls at each tick of its clock.")
        finally:
            browser.close()
        judge(f"{shape}, {at_once} at once", times)


if __name__ == "__main__":
    main()
