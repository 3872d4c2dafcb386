#!/usr/bin/env python3
"""Listens to the engine in a real browser, since a page test can't hear anything."""
import sys

sys.dont_write_bytecode = True
from support.chromium import open_page, serve_site

# Sound was left on at the last visit. The game runs at a twentieth of its speed, so that no spill
# or harvest plays a tune, and whatever is heard is the engine.
LISTEN = """
localStorage.setItem('sound', 'true');
{
  const nextFrame = requestAnimationFrame, connect = AudioNode.prototype.connect;
  window.requestAnimationFrame = then => nextFrame(time => then(time / 20));

  let ear;
  AudioNode.prototype.connect = function (to) {
    if (to === this.context.destination) connect.call(this, ear ??= new AnalyserNode(this.context));
    return connect.call(this, to);
  };

  window.loudness = () => {
    const wave = new Float32Array(2048);
    ear?.getFloatTimeDomainData(wave);
    return Math.max(...wave.map(Math.abs));
  };
}
"""


def on_button(tab):
    button = tab.evaluate("document.querySelector('#burn').getBoundingClientRect().toJSON()")
    return {"x": button["x"] + 30, "y": button["y"] + 30}


def finger(tab, is_down):
    kind, points = ("touchStart", [on_button(tab)]) if is_down else ("touchEnd", [])
    tab.call("Input.dispatchTouchEvent", type=kind, touchPoints=points)


def mouse(tab, is_down):
    kind = "mousePressed" if is_down else "mouseReleased"
    tab.call("Input.dispatchMouseEvent", type=kind, button="left", clickCount=1, **on_button(tab))


def space(tab, is_down):
    tab.call("Input.dispatchKeyEvent", type="keyDown" if is_down else "keyUp", key=" ")


def click(tab, name):
    tab.evaluate(f"document.querySelector('[aria-label={name}]').click()")


def expect_hum(tab, when):
    tab.wait_until("loudness() > 0.01", f"The engine is silent {when}.", seconds=10)


def expect_silence(tab, when):
    tab.wait_until("loudness() < 0.001", f"The engine still hums {when}.", seconds=10)


address = serve_site()
for press in [space, mouse, finger]:
    with open_page(address, LISTEN) as tab:
        # A browser allows no sound until the first finger has lifted, so this listens after that.
        press(tab, True)
        tab.wait_until("document.querySelector('#tilt').textContent != '0°'", "It didn't fire.")
        press(tab, False)
        press(tab, True)
        expect_hum(tab, f"under {press.__name__}")

        click(tab, "Sound")
        expect_silence(tab, "with the sound off")
        click(tab, "Sound")
        expect_hum(tab, "with the sound on again")
        click(tab, "Pause")
        expect_silence(tab, "while paused")
