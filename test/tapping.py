#!/usr/bin/env python3
"""Taps a warm engine, ten times and then through a whole voyage, with a reload between two taps."""
import sys

sys.dont_write_bytecode = True
from support.chromium import open_page, serve_site
from support.clocks import AUTOPILOT, fly
from support.reading import all_shown, expect, shown

TAPPING_YEAR = [24, 10] + 9 * [1, 1]

address = serve_site()
for weeks_off, fuel in [(1, "32,970"), (4, "32,970"), (5, "32,880")]:
    with open_page(address + "?village=4021", AUTOPILOT) as tab:
        fly(tab, 10 * [1, weeks_off])
        expect(shown(tab, "#fuel"), fuel, f"With {weeks_off} weeks off after each tap")

with open_page(address + "?village=4021", AUTOPILOT) as tab:
    fly(tab, 20 * TAPPING_YEAR + [24, 10, 1, 1])
    tab.reload()
    fly(tab, 8 * [1, 1] + 80 * TAPPING_YEAR)
    ending = all_shown(tab, "#fuel, #spills, .arrival h2")
    expect(ending, ["2,990", "176", "Home at last, in Year 74"], "At the end")
    expect(shown(tab, "#verdict").split(". ")[1].split(",")[0], "Of 41 houses", "At the end")
