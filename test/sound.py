#!/usr/bin/env python3
"""Listens to the engine in a real browser, since a page test can't hear anything."""
import sys

sys.dont_write_bytecode = True
from support.chromium import open_page, serve_site

# Sound was left on at the last visit. The game runs at a twentieth of its speed, so that no spill
# or harvest plays a tune, and whatever is heard is the engine.
LISTEN = """
localStorage.setItem('sound', 'true');
{
  const nextFrame = requestAnimationFrame, connect = AudioNode.prototype.connect;
  window.requestAnimationFrame = then => nextFrame(time => then(time / 20));

  let ear;
  AudioNode.prototype.connect = function (to) {
    if (to === this.context.destination) connect.call(this, ear ??= new AnalyserNode(this.context));
    return connect.call(this, to);
  };

  window.loudness = () => {
    const wave = new Float32Array(2048);
    ear?.getFloatTimeDomainData(wave);
    return Math.max(...wave.map(Math.abs));
  };
}
"""


def finger(tab, is_down):
    button = tab.evaluate("document.querySelector('#burn').getBoundingClientRect().toJSON()")
    points = [{"x": button["x"] + 30, "y": button["y"] + 30}] if is_down else []
    kind = "touchStart" if is_down else "touchEnd"
    tab.call("Input.dispatchTouchEvent", type=kind, touchPoints=points)


serve_site()
with open_page(LISTEN) as tab:
    # A browser allows no sound until the first finger has lifted, so it's the second burn that hums.
    finger(tab, True)
    tab.wait_until("document.querySelector('#tilt').textContent != '0°'", "The engine didn't fire.")
    finger(tab, False)
    finger(tab, True)
    tab.wait_until("loudness() > 0.01", "The engine is silent under a finger.", seconds=10)
