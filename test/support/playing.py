"""Steps that the scripts share."""
import sys

# Frames come as usual, but their time only moves in `passWeeks`, so a slow machine changes nothing.
STEPPED_CLOCK = """
{
  const nextFrame = requestAnimationFrame;
  const settle = () => new Promise(done => nextFrame(() => nextFrame(done)));
  let time = 0;
  window.requestAnimationFrame = then => nextFrame(() => then(time));
  window.passWeeks = async weeks => {
    await settle();
    for (let week = 0; week < weeks; week++) {
      time += 70;
      await settle();
    }
  };
}
"""


def pass_weeks(tab, weeks):
    tab.call("Runtime.evaluate", expression=f"passWeeks({weeks})", awaitPromise=True)


def shown(tab, selector):
    return tab.evaluate(f"document.querySelector('{selector}').textContent")


def point_on(tab, selector):
    box = tab.evaluate(f"document.querySelector('{selector}').getBoundingClientRect().toJSON()")
    return {"x": box["x"] + 30, "y": box["y"] + 15}


def finger(tab, is_down):
    kind, points = ("touchStart", [point_on(tab, "#burn")]) if is_down else ("touchEnd", [])
    tab.call("Input.dispatchTouchEvent", type=kind, touchPoints=points)


def mouse(tab, is_down):
    kind = "mousePressed" if is_down else "mouseReleased"
    tab.call("Input.dispatchMouseEvent", type=kind, button="left", clickCount=1, **point_on(tab, "#burn"))


def space(tab, is_down):
    tab.call("Input.dispatchKeyEvent", type="keyDown" if is_down else "keyUp", key=" ")


def expect(found, wanted, when):
    if found != wanted:
        sys.exit(f"{when}, the page has {found} and not {wanted}.")


class Mouse:
    """A mouse that starts over the engine's button."""

    BITS = {"left": 1, "right": 2, "middle": 4}

    def __init__(self, tab):
        self.tab, self.down = tab, []
        self.move_to("#burn")

    def send(self, kind, **details):
        buttons = sum(self.BITS[button] for button in self.down)
        self.tab.call("Input.dispatchMouseEvent", type=kind, buttons=buttons, **self.at, **details)

    def move_to(self, selector):
        self.at = point_on(self.tab, selector)
        self.send("mouseMoved", button=min(self.down, key=self.BITS.get, default="none"))

    def press(self, button):
        self.down.append(button)
        self.send("mousePressed", button=button, clickCount=1)

    def release(self, button):
        self.down.remove(button)
        self.send("mouseReleased", button=button, clickCount=1)
