#!/usr/bin/env python3
"""Works the engine through Chromium's accessibility tree, which a page test can't reach."""
import random, sys

sys.dont_write_bytecode = True
from support.chromium import open_page, serve_site
from support.playing import STEPPED_CLOCK, expect, finger, mouse, pass_weeks, shown, space
from support.switch import open_with_switch

CLICKED_ON, HELD, FREE = "Click again to level out", "Let go to level out", "or hold Space"


def engine(tab):
    return shown(tab, "#tilt"), shown(tab, "#fuel"), shown(tab, "#burn small")


def expect_level_after_six_weeks_burn(tab, when):
    for weeks in [4, 10]:
        pass_weeks(tab, weeks)
        expect(engine(tab), ("0°", "32,930", FREE), when)


address = serve_site() + "?village=4021"
with open_with_switch(address, STEPPED_CLOCK) as (tab, press_switch):
    press_switch()
    pass_weeks(tab, 6)
    expect(engine(tab), ("12°", "32,948", CLICKED_ON), "After one press of the switch")
    press_switch()
    expect_level_after_six_weeks_burn(tab, "After two presses of the switch")

for work in [space, mouse, finger]:
    with open_with_switch(address, STEPPED_CLOCK) as (tab, press_switch):
        work(tab, True)
        pass_weeks(tab, 3)
        press_switch()
        pass_weeks(tab, 3)
        expect(engine(tab), ("12°", "32,948", HELD), f"With the {work.__name__} held")
        work(tab, False)
        expect_level_after_six_weeks_burn(tab, f"After the {work.__name__} was let go")

# A tap stays a tap, even where the mouse has no pressure and names no device, like the switch's.
NO_DEVICES = "delete PointerEvent.prototype.persistentDeviceId;"
for work, first_script in [(finger, ""), (mouse, ""), (mouse, NO_DEVICES)]:
    with open_page(address, STEPPED_CLOCK + first_script) as tab:
        work(tab, True)
        work(tab, False)
        pass_weeks(tab, 10)
        expect(engine(tab), ("0°", "32,988", FREE), f"After a tap of the {work.__name__}")
        work(tab, True)
        pass_weeks(tab, 6)
        expect(shown(tab, "#tilt"), "12°", f"With the {work.__name__} held")


def bare_click(tab):
    tab.evaluate("document.querySelector('#burn').click()")


def mix_moves(tab, click):
    """Checks what holds the button after each of many moves, and returns what the engine did."""
    rng, moves, seen = random.Random(1), [], []
    down, holding, is_clicked_on = [], [], False
    for _ in range(150):
        usual = 3 * ["click", "week"] + 2 * ["tap"] + ["press", "blur"]
        move = rng.choice(usual + 2 * len(down) * ["lift"])
        moves.append(move)
        free = [work for work in [space, mouse, finger] if work not in down]
        if move == "click":
            click()
            is_clicked_on = not is_clicked_on and not holding
        elif move == "blur":
            tab.evaluate("dispatchEvent(new Event('blur'))")
            holding, is_clicked_on = [], False
        elif move == "lift":
            work = down.pop(0)
            work(tab, False)
            holding = [other for other in holding if other != work]
        elif move in ["tap", "press"] and free:
            work, is_clicked_on = rng.choice(free), False
            work(tab, True)
            if move == "tap":
                work(tab, False)
            else:
                down, holding = down + [work], holding + [work]

        pass_weeks(tab, int(move == "week"))
        words = CLICKED_ON if is_clicked_on else HELD if holding else FREE
        expect(shown(tab, "#burn small"), words, f"After {moves[-12:]}")
        seen.append(engine(tab))

    return seen


# Among presses and taps of every kind, the switch does just what a script's bare click does.
with open_page(address, STEPPED_CLOCK) as tab:
    with_bare_clicks = mix_moves(tab, lambda: bare_click(tab))

with open_with_switch(address, STEPPED_CLOCK) as (tab, press_switch):
    expect(mix_moves(tab, press_switch), with_bare_clicks, "With the switch")
