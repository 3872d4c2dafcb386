#!/usr/bin/env python3
"""Listens to the engine and the tunes in a real browser, since a page test can't hear anything."""
import sys, time

sys.dont_write_bytecode = True
from support.chromium import open_page, serve_site
from support.listening import LISTEN, SOUND_LEFT_ON, click, expect_hum
from support.playing import STEPPED_CLOCK, expect, finger, mouse, pass_weeks, shown, space

# The game runs at a twentieth of its speed, so that no spill or harvest plays a tune, and whatever
# is heard is the engine.
ENGINE_ALONE = """
{
  const nextFrame = requestAnimationFrame;
  window.requestAnimationFrame = then => nextFrame(time => then(time / 20));
}
"""


def expect_silence(tab, when):
    tab.wait_until("loudness() < 0.001", f"The engine still hums {when}.", seconds=10)


def expect_nothing_heard(tab, weeks, spills):
    tab.evaluate("loudest = 0")
    pass_weeks(tab, weeks)
    time.sleep(0.5)
    expect(shown(tab, "#spills"), spills, "For the count of spills")
    if tab.evaluate("loudest") >= 0.001:
        sys.exit(f"Something was heard with the sound off, by {shown(tab, '#date')}.")


address = serve_site()
for press in [space, mouse, finger]:
    with open_page(address, LISTEN + SOUND_LEFT_ON + ENGINE_ALONE) as tab:
        # A browser allows no sound until the first finger has lifted, so this listens after that.
        press(tab, True)
        tab.wait_until("document.querySelector('#tilt').textContent != '0°'", "It didn't fire.")
        press(tab, False)
        press(tab, True)
        expect_hum(tab, f"under {press.__name__}")

        click(tab, "Sound")
        expect_silence(tab, "with the sound off")
        click(tab, "Sound")
        expect_hum(tab, "with the sound on again")
        click(tab, "Pause")
        expect_silence(tab, "while paused")

with open_page(address, LISTEN + STEPPED_CLOCK) as tab:
    click(tab, "Sound")
    space(tab, True)
    pass_weeks(tab, 10)
    expect_hum(tab, "before the first spill")
    if tab.evaluate("shrillest > -72"):
        sys.exit("The engine alone sounds like a tune.")

    pass_weeks(tab, 1)
    expect(shown(tab, "#spills"), "1", "For the count of spills")
    tab.wait_until("shrillest > -72", "The first spill plays no tune.", seconds=10)

    # The pond and the apples spill next.
    click(tab, "Sound")
    expect_silence(tab, "with the sound off")
    expect_nothing_heard(tab, weeks=20, spills="3")

    # A second year of burning topples a cake and builds a house, and a third of rest saves a harvest.
    expect_nothing_heard(tab, weeks=73, spills="9")
    space(tab, False)
    expect_nothing_heard(tab, weeks=40, spills="9")
