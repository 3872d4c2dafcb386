#!/usr/bin/env python3
"""Listens to the engine and the tunes in a real browser, since a page test can't hear anything."""
import sys, time

sys.dont_write_bytecode = True
from support.chromium import open_page, serve_site
from support.clocks import STEPPED_CLOCK, pass_weeks
from support.controls import Finger, Mouse, Space, click
from support.listening import HAS_HEARD_TUNE, LISTEN, SOUND_LEFT_ON, expect_hum, expect_tune
from support.reading import expect, shown

# The game runs at a twentieth of its speed, so that no spill or harvest plays a tune, and whatever
# is heard is the engine.
ENGINE_ALONE = """
{
  const nextFrame = requestAnimationFrame;
  window.requestAnimationFrame = then => nextFrame(time => then(time / 20));
}
"""


def expect_silence(tab, when):
    tab.wait_until("loudness() < 0.001", f"The engine still hums {when}.", seconds=10)


def expect_nothing_heard(tab, weeks, spills):
    tab.evaluate("loudest = 0")
    pass_weeks(tab, weeks)
    time.sleep(0.5)
    expect(shown(tab, "#spills"), spills, "For the count of spills")
    if tab.evaluate("loudest") >= 0.001:
        sys.exit(f"Something was heard with the sound off, by {shown(tab, '#date')}.")


address = serve_site()
for kind in [Space, Mouse, Finger]:
    with open_page(address, LISTEN + SOUND_LEFT_ON + ENGINE_ALONE) as tab:
        control = kind(tab)

        # A browser allows no sound until the first finger has lifted, so this listens after that.
        control.press()
        tab.wait_until("document.querySelector('#tilt').textContent != '0°'", "It didn't fire.")
        control.release()
        control.press()
        expect_hum(tab, f"under the {control}")

        click(tab, "Sound")
        expect_silence(tab, "with the sound off")
        click(tab, "Sound")
        expect_hum(tab, "with the sound on again")
        click(tab, "Pause")
        expect_silence(tab, "while paused")

with open_page(address, LISTEN + STEPPED_CLOCK) as tab:
    click(tab, "Sound")
    Space(tab).press()
    pass_weeks(tab, 10)
    expect_hum(tab, "before the first spill")
    if tab.evaluate(HAS_HEARD_TUNE):
        sys.exit("The engine alone sounds like a tune.")

    pass_weeks(tab, 1)
    expect(shown(tab, "#spills"), "1", "For the count of spills")
    expect_tune(tab, "for the first spill")

    # The pond and the apples spill next.
    click(tab, "Sound")
    expect_silence(tab, "with the sound off")
    expect_nothing_heard(tab, weeks=20, spills="3")

    # A second year of burning topples a cake and builds a house, and a third of rest saves a harvest.
    expect_nothing_heard(tab, weeks=73, spills="9")
    Space(tab).release()
    expect_nothing_heard(tab, weeks=40, spills="9")
