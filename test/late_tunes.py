#!/usr/bin/env python3
"""Listens for tunes that come after their week, which should never be played."""
import random, sys, time

sys.dont_write_bytecode = True
from support.chromium import open_page, serve_site
from support.clocks import STEPPED_CLOCK, pass_weeks
from support.controls import Finger, Space, click
from support.listening import HAS_HEARD_TUNE, LISTEN, SOUND_LEFT_ON, expect_hum, expect_tune
from support.reading import expect, shown


def expect_no_tune(tab, when):
    expect_hum(tab, when)
    time.sleep(0.5)
    if tab.evaluate(HAS_HEARD_TUNE):
        sys.exit(f"A tune was heard {when}, by {shown(tab, '#date')}.")


address = serve_site() + "?village=4021"

# A browser allows no sound until the first finger lifts, and the tunes of those weeks are missed.
with open_page(address, LISTEN + SOUND_LEFT_ON + STEPPED_CLOCK) as tab:
    Finger(tab).press()
    pass_weeks(tab, 11)
    expect(shown(tab, "#spills"), "1", "For the count of spills")
    Finger(tab).release()
    pass_weeks(tab, 6)
    Finger(tab).press()
    pass_weeks(tab, 13)
    expect_no_tune(tab, "after a first touch")
    pass_weeks(tab, 1)
    expect(shown(tab, "#spills"), "2", "For the count of spills")
    expect_tune(tab, "for the second spill")

with open_page(address, LISTEN + SOUND_LEFT_ON + STEPPED_CLOCK) as tab:
    Finger(tab).press()
    pass_weeks(tab, 20_000 // 70)
    Finger(tab).release()
    pass_weeks(tab, 2)
    expect_no_tune(tab, "after a first touch of 20 seconds")
    expect(tab.evaluate("loudest <= 0.3"), True, "For whether a long first touch ends quietly")

# The browser takes sound away, as for a phone call, and nothing brings it back until the call ends.
PHONE_CALLS = """
{
  let context, isInCall = false;
  window.AudioContext = class extends AudioContext {
    constructor() { context = super(); }
    resume() { return isInCall ? new Promise(() => {}) : super.resume(); }
  };

  window.setInCall = it => (isInCall = it) ? context.suspend() : context.resume();
}
"""


def set_silenced(tab, reason, is_silenced):
    if reason == "a call":
        tab.finish(f"setInCall({int(is_silenced)})")
    elif reason == "the sound being off":
        click(tab, "Sound")
    elif not is_silenced:
        Finger(tab).release()
        click(tab, "Pause")
        Space(tab).press()


# Whatever kept some weeks silent, their tunes never come, though later ones do. An unbroken
# burn upsets a kitchen every 40 weeks.
with open_page(address, LISTEN + SOUND_LEFT_ON + PHONE_CALLS + STEPPED_CLOCK) as tab:
    rng, reasons = random.Random(1), 2 * ["a call", "the sound being off"]
    rng.shuffle(reasons)
    Finger(tab).press()
    for reason in ["a first touch"] + reasons:
        set_silenced(tab, reason, True)
        pass_weeks(tab, rng.randint(40, 60))
        tab.evaluate("shrillest = -Infinity")
        set_silenced(tab, reason, False)
        expect_no_tune(tab, f"after {reason}")
        pass_weeks(tab, 40)
        expect_tune(tab, f"after {reason}")
        time.sleep(1)
