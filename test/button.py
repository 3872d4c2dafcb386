#!/usr/bin/env python3
"""Works the engine with several mouse buttons at once, which a page test can't do."""
import sys

sys.dont_write_bytecode = True
from support.chromium import open_page, serve_site
from support.playing import STEPPED_CLOCK, Mouse, expect, pass_weeks, shown


def tilt_and_fuel(tab):
    return shown(tab, "#tilt"), shown(tab, "#fuel")


address = serve_site()
with open_page(address, STEPPED_CLOCK) as tab:
    mouse = Mouse(tab)
    mouse.press("left")
    pass_weeks(tab, 6)
    mouse.press("right")
    mouse.release("left")
    pass_weeks(tab, 4)
    expect(tilt_and_fuel(tab), ("0°", "32,930"), "With only the right button still down")

with open_page(address, STEPPED_CLOCK) as tab:
    mouse = Mouse(tab)
    mouse.press("left")
    pass_weeks(tab, 6)
    mouse.press("right")
    mouse.release("right")
    pass_weeks(tab, 4)
    expect(shown(tab, "#tilt"), "16°", "With the left button still down")
