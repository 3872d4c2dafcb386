#!/usr/bin/env python3
"""Works the engine with several mouse buttons at once, which a page test can't do."""
import random, sys

sys.dont_write_bytecode = True
from support.chromium import open_page, serve_site
from support.clocks import STEPPED_CLOCK, pass_weeks
from support.controls import Mouse, bare_click, leave_window
from support.reading import CLICKED_ON, FREE, HELD, button_words, expect, shown

WORDS = {None: FREE, "left": HELD, "click": CLICKED_ON}


def tilt_and_fuel(tab):
    return shown(tab, "#tilt"), shown(tab, "#fuel")


address = serve_site()
with open_page(address, STEPPED_CLOCK) as tab:
    mouse = Mouse(tab)
    mouse.press("left")
    pass_weeks(tab, 6)
    mouse.press("right")
    mouse.release("left")
    pass_weeks(tab, 4)
    expect(tilt_and_fuel(tab), ("0°", "32,930"), "With only the right button still down")

with open_page(address, STEPPED_CLOCK) as tab:
    mouse = Mouse(tab)
    mouse.press("left")
    pass_weeks(tab, 6)
    mouse.press("right")
    mouse.release("right")
    pass_weeks(tab, 4)
    expect(shown(tab, "#tilt"), "16°", "With the left button still down")

with open_page(address, STEPPED_CLOCK) as tab:
    mouse = Mouse(tab)
    mouse.move_to("h1")
    mouse.press("right")
    mouse.move_to("#burn")
    tab.evaluate("getSelection().selectAllChildren(document.body)")
    mouse.press("left")
    mouse.move_to("h1")
    pass_weeks(tab, 6)
    expect(shown(tab, "#tilt"), "12°", "After a hold that moved while the page's text was selected")

# Whatever the other buttons do, and wherever the mouse goes, the button is down from a press of the
# left on it until the left comes up, or the game is paused.
with open_page(address, STEPPED_CLOCK) as tab:
    mouse, rng, moves = Mouse(tab), random.Random(1), []
    place, held_by = "#burn", None
    for _ in range(600):
        move = rng.choice(3 * ["left"] + 2 * ["#burn"] + ["right", "middle", "h1", "bare", "blur"])
        moves.append(move)
        if move == "bare":
            bare_click(tab)
            held_by = {None: "click", "click": None, "left": "left"}[held_by]
        elif move == "blur":
            leave_window(tab)
            held_by = None
        elif move not in Mouse.BITS:
            place = move
            mouse.move_to(place)
        elif move in mouse.down:
            mouse.release(move)
            if move == held_by:
                held_by = None
        else:
            mouse.press(move)
            if move == "left" and place == "#burn":
                held_by = "left"

        pass_weeks(tab, 0)
        expect(button_words(tab), WORDS[held_by], f"After {moves[-12:]}")

# A page test can't give a bare click a count, either.
with open_page(address, STEPPED_CLOCK) as tab:
    mouse = Mouse(tab)
    mouse.press("left")
    mouse.release("left")
    for held_by in ["click", None]:
        bare_click(tab, count=1)
        pass_weeks(tab, 0)
        expect(button_words(tab), WORDS[held_by], "After a bare click with a count")
