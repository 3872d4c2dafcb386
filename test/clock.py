#!/usr/bin/env python3
"""Counts the weeks that pass in a late frame, and once the tank is empty."""
import sys

sys.dont_write_bytecode = True
from support.chromium import open_page, serve_site
from support.clocks import AUTOPILOT, STEPPED_CLOCK, fly, pass_weeks, stall
from support.controls import Space
from support.reading import all_shown, expect, shown

address = serve_site() + "?village=4021"
with open_page(address, STEPPED_CLOCK) as tab:
    Space(tab).press()
    pass_weeks(tab, 6)
    stall(tab, seconds=10)
    expect(all_shown(tab, "#tilt, #fuel"), ["15°", "32,906"], "After ten seconds with no frame")

with open_page(address, AUTOPILOT) as tab:
    fly(tab, [810, 14] + 400 * [1, 5])
    expect(all_shown(tab, "#fuel, #advice"), ["4,046", "Too little fuel is left to stop."], "After the taps")
    fly(tab, [144])
    expect(shown(tab, "#burn strong"), "Burning", "With a week's fuel left")
    fly(tab, [1])
    empty = ["Winter, Year 65", "0", "Tank empty", "The years fly by"]
    expect(all_shown(tab, "#date, #fuel, #burn strong, #burn small"), empty, "With none left")
    fly(tab, [26])
    expect(shown(tab, "#date"), "Winter, Year 68", "In the time that 26 weeks took before")
    fly(tab, [5200])
    expect(all_shown(tab, "#spills, .arrival h2"), ["105", "We flew past in Year 93, at 11.1 km/s"], "At the end")
