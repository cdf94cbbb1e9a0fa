#!/usr/bin/env python3
"""Times a whole restart and a second cut in Chromium."""
import sys
import time

sys.dont_write_bytecode = True
from plants import SHAPES, plant_with
from timing import fresh_page

FULL_RESTART = ["The power is back", "Start Machine", "is up", "Abandon", "Abandon it"]
SECOND_CUT = [
    "The power is cut again", "Correct the time of the cut", "Recalculate", "is up", "Abandon",
    "Abandon it",
]


def all_dark(plant):
    """What the page has saved once the whole plant has been shut down."""
    circuit_of = {battery["id"]: battery["circuit"] for battery in plant["batteries"]}
    units = [
        {"machine": machine, "circuit": circuit_of[machine["battery"]], "state": "off", "since": 0,
         "went_dark": 0}
        for machine in plant["machines"]
    ]
    outage = {"circuits": plant["circuits"], "batteries": plant["batteries"], "units": units,
              "phase": "shutdown"}
    return {"plant": plant, "run": {"outage": outage}}


def short_of_room(plant):
    """The same, where each circuit has room for only about three quarters of its machines."""
    for circuit in plant["circuits"]:
        circuit["limit"] = 3400
    return all_dark(plant)


def restarting(plant):
    """What the page has saved while each machine that nothing relies on is starting."""
    for circuit in plant["circuits"]:
        circuit["limit"] = 1_000_000
    needed = {other for machine in plant["machines"] for other in machine["relies_on"]}
    saved = all_dark(plant)
    saved["run"]["outage"]["phase"] = "restart"
    for unit in saved["run"]["outage"]["units"]:
        unit["state"] = "on" if unit["machine"]["id"] in needed else "starting"
        unit["since"] = int(time.time())
    return saved


cases = [("densest", all_dark, FULL_RESTART)]  # Its restart is the slowest to plan.
cases += [(shape, short_of_room, FULL_RESTART) for shape in ["shared core", "densest"]]
cases += [(shape, restarting, SECOND_CUT) for shape in ["unconnected", "shared core", "densest"]]
for shape, saved_for, presses in cases:
    with fresh_page(shape) as page:
        page.store(saved_for(plant_with(SHAPES[shape])))
        page.time(presses)
