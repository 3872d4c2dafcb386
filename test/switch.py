#!/usr/bin/env python3
"""Works the engine through Chromium's accessibility tree, which a page test can't reach."""
import sys

sys.dont_write_bytecode = True
from support.chromium import serve_site
from support.playing import STEPPED_CLOCK, expect, finger, mouse, pass_weeks, shown, space
from support.switch import open_with_switch


def engine(tab):
    return shown(tab, "#tilt"), shown(tab, "#fuel"), shown(tab, "#burn small")


def expect_level_after_six_weeks_burn(tab, when):
    for weeks in [4, 10]:
        pass_weeks(tab, weeks)
        expect(engine(tab), ("0°", "32,930", "or hold Space"), when)


address = serve_site() + "?village=4021"
with open_with_switch(address, STEPPED_CLOCK) as (tab, press_switch):
    press_switch()
    pass_weeks(tab, 6)
    expect(engine(tab), ("12°", "32,948", "Click again to level out"), "After one press of the switch")
    press_switch()
    expect_level_after_six_weeks_burn(tab, "After two presses of the switch")

for work in [space, mouse, finger]:
    with open_with_switch(address, STEPPED_CLOCK) as (tab, press_switch):
        work(tab, True)
        pass_weeks(tab, 3)
        press_switch()
        pass_weeks(tab, 3)
        expect(engine(tab), ("12°", "32,948", "Let go to level out"), f"With the {work.__name__} held")
        work(tab, False)
        expect_level_after_six_weeks_burn(tab, f"After the {work.__name__} was let go")
