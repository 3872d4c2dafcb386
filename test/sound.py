#!/usr/bin/env python3
"""Listens to the engine and the tunes in a real browser, since a page test can't hear anything."""
import random, sys, time

sys.dont_write_bytecode = True
from support.chromium import open_page, serve_site
from support.playing import STEPPED_CLOCK, expect, finger, mouse, pass_weeks, shown, space

# `loudest` and `shrillest` are the most that's been heard, in all and above the engine's hum.
LISTEN = """
{
  const connect = AudioNode.prototype.connect;
  let ear;
  AudioNode.prototype.connect = function (to) {
    if (to === this.context.destination) {
      connect.call(this, ear ??= new AnalyserNode(this.context, {smoothingTimeConstant: 0}));
    }
    return connect.call(this, to);
  };

  window.loudness = () => {
    const wave = new Float32Array(2048);
    ear?.getFloatTimeDomainData(wave);
    return Math.max(...wave.map(Math.abs));
  };

  window.loudest = 0;
  window.shrillest = -Infinity;
  setInterval(() => {
    if (!ear) return;
    const decibels = new Float32Array(1024);
    ear.getFloatFrequencyData(decibels);
    shrillest = Math.max(shrillest, ...decibels.slice(1400 / ear.context.sampleRate * 2048));
    loudest = Math.max(loudest, loudness());
  }, 10);
}
"""

SOUND_LEFT_ON = "localStorage.setItem('sound', 'true');"

# The game runs at a twentieth of its speed, so that no spill or harvest plays a tune, and whatever
# is heard is the engine.
ENGINE_ALONE = """
{
  const nextFrame = requestAnimationFrame;
  window.requestAnimationFrame = then => nextFrame(time => then(time / 20));
}
"""


def click(tab, name):
    tab.evaluate(f"document.querySelector('[aria-label={name}]').click()")


def expect_hum(tab, when):
    tab.wait_until("loudness() > 0.01", f"The engine is silent {when}.", seconds=10)


def expect_silence(tab, when):
    tab.wait_until("loudness() < 0.001", f"The engine still hums {when}.", seconds=10)


def expect_no_tune(tab, when):
    expect_hum(tab, when)
    time.sleep(0.5)
    if tab.evaluate("shrillest > -72"):
        sys.exit(f"A tune was heard {when}, by {shown(tab, '#date')}.")


def expect_nothing_heard(tab, weeks, spills):
    tab.evaluate("loudest = 0")
    pass_weeks(tab, weeks)
    time.sleep(0.5)
    expect(shown(tab, "#spills"), spills, "For the count of spills")
    if tab.evaluate("loudest") >= 0.001:
        sys.exit(f"Something was heard with the sound off, by {shown(tab, '#date')}.")


address = serve_site()
for press in [space, mouse, finger]:
    with open_page(address, LISTEN + SOUND_LEFT_ON + ENGINE_ALONE) as tab:
        # A browser allows no sound until the first finger has lifted, so this listens after that.
        press(tab, True)
        tab.wait_until("document.querySelector('#tilt').textContent != '0°'", "It didn't fire.")
        press(tab, False)
        press(tab, True)
        expect_hum(tab, f"under {press.__name__}")

        click(tab, "Sound")
        expect_silence(tab, "with the sound off")
        click(tab, "Sound")
        expect_hum(tab, "with the sound on again")
        click(tab, "Pause")
        expect_silence(tab, "while paused")

with open_page(address, LISTEN + STEPPED_CLOCK) as tab:
    click(tab, "Sound")
    space(tab, True)
    pass_weeks(tab, 10)
    expect_hum(tab, "before the first spill")
    if tab.evaluate("shrillest > -72"):
        sys.exit("The engine alone sounds like a tune.")

    pass_weeks(tab, 1)
    expect(shown(tab, "#spills"), "1", "For the count of spills")
    tab.wait_until("shrillest > -72", "The first spill plays no tune.", seconds=10)

    # The pond and the apples spill next.
    click(tab, "Sound")
    expect_silence(tab, "with the sound off")
    expect_nothing_heard(tab, weeks=20, spills="3")

    # A second year of burning topples a cake and builds a house, and a third of rest saves a harvest.
    expect_nothing_heard(tab, weeks=73, spills="9")
    space(tab, False)
    expect_nothing_heard(tab, weeks=40, spills="9")

# A browser allows no sound until the first finger lifts, and the tunes of those weeks are missed.
with open_page(address + "?village=4021", LISTEN + SOUND_LEFT_ON + STEPPED_CLOCK) as tab:
    finger(tab, True)
    pass_weeks(tab, 11)
    expect(shown(tab, "#spills"), "1", "For the count of spills")
    finger(tab, False)
    pass_weeks(tab, 6)
    finger(tab, True)
    pass_weeks(tab, 13)
    expect_no_tune(tab, "after a first touch")
    pass_weeks(tab, 1)
    expect(shown(tab, "#spills"), "2", "For the count of spills")
    tab.wait_until("shrillest > -72", "The second spill plays no tune.", seconds=10)

with open_page(address + "?village=4021", LISTEN + SOUND_LEFT_ON + STEPPED_CLOCK) as tab:
    finger(tab, True)
    pass_weeks(tab, 20_000 // 70)
    finger(tab, False)
    pass_weeks(tab, 2)
    expect_no_tune(tab, "after a first touch of 20 seconds")
    expect(tab.evaluate("loudest <= 0.3"), True, "For whether a long first touch ends quietly")

# The browser takes sound away, as for a phone call, and nothing brings it back until the call ends.
PHONE_CALLS = """
{
  let context, isInCall = false;
  window.AudioContext = class extends AudioContext {
    constructor() { context = super(); }
    resume() { return isInCall ? new Promise(() => {}) : super.resume(); }
  };

  window.setInCall = it => (isInCall = it) ? context.suspend() : context.resume();
}
"""


def set_silenced(tab, reason, is_silenced):
    if reason == "a call":
        tab.call("Runtime.evaluate", expression=f"setInCall({int(is_silenced)})", awaitPromise=True)
    elif reason == "the sound being off":
        click(tab, "Sound")
    elif not is_silenced:
        finger(tab, False)
        click(tab, "Pause")
        space(tab, True)


# Whatever kept some weeks silent, their tunes never come, though later ones do. An unbroken
# burn upsets a kitchen every 40 weeks.
with open_page(address + "?village=4021", LISTEN + SOUND_LEFT_ON + PHONE_CALLS + STEPPED_CLOCK) as tab:
    rng, reasons = random.Random(1), 2 * ["a call", "the sound being off"]
    rng.shuffle(reasons)
    finger(tab, True)
    for reason in ["a first touch"] + reasons:
        set_silenced(tab, reason, True)
        pass_weeks(tab, rng.randint(40, 60))
        tab.evaluate("shrillest = -Infinity")
        set_silenced(tab, reason, False)
        expect_no_tune(tab, f"after {reason}")
        pass_weeks(tab, 40)
        tab.wait_until("shrillest > -72", f"No tune comes after {reason}.", seconds=10)
        time.sleep(1)
