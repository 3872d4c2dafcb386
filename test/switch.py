#!/usr/bin/env python3
"""Works the engine through Chromium's accessibility tree, which a page test can't reach."""
import random, sys

sys.dont_write_bytecode = True
from support.chromium import open_page, serve_site
from support.clocks import STEPPED_CLOCK, pass_weeks
from support.controls import Finger, Mouse, Space, bare_click, leave_window
from support.reading import CLICKED_ON, FREE, HELD, button_words, expect, shown
from support.switch import open_with_switch


def engine(tab):
    return shown(tab, "#tilt"), shown(tab, "#fuel"), button_words(tab)


def expect_level_after_six_weeks_burn(tab, when):
    for weeks in [4, 10]:
        pass_weeks(tab, weeks)
        expect(engine(tab), ("0°", "32,930", FREE), when)


address = serve_site() + "?village=4021"
with open_with_switch(address, STEPPED_CLOCK) as (tab, press_switch):
    press_switch()
    pass_weeks(tab, 6)
    expect(engine(tab), ("12°", "32,948", CLICKED_ON), "After one press of the switch")
    press_switch()
    expect_level_after_six_weeks_burn(tab, "After two presses of the switch")

for kind in [Space, Mouse, Finger]:
    with open_with_switch(address, STEPPED_CLOCK) as (tab, press_switch):
        control = kind(tab)
        control.press()
        pass_weeks(tab, 3)
        press_switch()
        pass_weeks(tab, 3)
        expect(engine(tab), ("12°", "32,948", HELD), f"With the {control} held")
        control.release()
        expect_level_after_six_weeks_burn(tab, f"After the {control} was let go")

# A tap stays a tap, even where the mouse has no pressure and names no device, like the switch's.
NO_DEVICES = "delete PointerEvent.prototype.persistentDeviceId;"
for kind, first_script in [(Finger, ""), (Mouse, ""), (Mouse, NO_DEVICES)]:
    with open_page(address, STEPPED_CLOCK + first_script) as tab:
        control = kind(tab)
        control.press()
        control.release()
        pass_weeks(tab, 10)
        expect(engine(tab), ("0°", "32,988", FREE), f"After a tap of the {control}")
        control.press()
        pass_weeks(tab, 6)
        expect(shown(tab, "#tilt"), "12°", f"With the {control} held")


def mix_moves(tab, click):
    """Checks what holds the button after each of many moves, and returns what the engine did."""
    rng, moves, seen = random.Random(1), [], []
    controls = [Space(tab), Mouse(tab), Finger(tab)]
    down, holding, is_clicked_on = [], [], False
    for _ in range(150):
        usual = 3 * ["click", "week"] + 2 * ["tap"] + ["press", "blur"]
        move = rng.choice(usual + 2 * len(down) * ["lift"])
        moves.append(move)
        free = [control for control in controls if control not in down]
        if move == "click":
            click()
            is_clicked_on = not is_clicked_on and not holding
        elif move == "blur":
            leave_window(tab)
            holding, is_clicked_on = [], False
        elif move == "lift":
            control = down.pop(0)
            control.release()
            holding = [other for other in holding if other != control]
        elif move in ["tap", "press"] and free:
            control, is_clicked_on = rng.choice(free), False
            control.press()
            if move == "tap":
                control.release()
            else:
                down, holding = down + [control], holding + [control]

        pass_weeks(tab, int(move == "week"))
        words = CLICKED_ON if is_clicked_on else HELD if holding else FREE
        expect(button_words(tab), words, f"After {moves[-12:]}")
        seen.append(engine(tab))

    return seen


# Among presses and taps of every kind, the switch does just what a script's bare click does.
with open_page(address, STEPPED_CLOCK) as tab:
    with_bare_clicks = mix_moves(tab, lambda: bare_click(tab))

with open_with_switch(address, STEPPED_CLOCK) as (tab, press_switch):
    expect(mix_moves(tab, press_switch), with_bare_clicks, "With the switch")
