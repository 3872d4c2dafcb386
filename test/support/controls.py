"""What a player can do to the page. The switch, which needs a browser of its own, is in switch.py."""


def click(tab, name):
    """Clicks the button with these words or this label, from a script, once it can be pressed."""
    is_named = f"it => [it.textContent, it.ariaLabel].includes('{name}')"
    button = f"[...document.querySelectorAll('button')].find({is_named})"
    tab.wait_until(f"{button}?.disabled === false", f"{name} can't be pressed.")
    tab.evaluate(f"{button}.click()")


def bare_click(tab, count=0):
    """Clicks the engine's button with no press before it. A plain `click()` has no count."""
    counted = f"dispatchEvent(new MouseEvent('click', {{bubbles: true, detail: {count}}}))"
    tab.evaluate(f"document.querySelector('#burn').{counted if count else 'click()'}")


def leave_window(tab):
    tab.evaluate("dispatchEvent(new Event('blur'))")


def point_on(tab, selector):
    box = tab.evaluate(f"document.querySelector('{selector}').getBoundingClientRect().toJSON()")
    return {"x": box["x"] + 30, "y": box["y"] + 15}


class Control:
    """Something that holds the engine's button with real input, from `press` until `release`."""

    def __init__(self, tab):
        self.tab = tab

    def __str__(self):
        return type(self).__name__


class Space(Control):
    def press(self):
        self.tab.call("Input.dispatchKeyEvent", type="keyDown", key=" ")

    def release(self):
        self.tab.call("Input.dispatchKeyEvent", type="keyUp", key=" ")


class Finger(Control):
    def press(self):
        points = [point_on(self.tab, "#burn")]
        self.tab.call("Input.dispatchTouchEvent", type="touchStart", touchPoints=points)

    def release(self):
        self.tab.call("Input.dispatchTouchEvent", type="touchEnd", touchPoints=[])


class Mouse(Control):
    """It starts over the engine's button."""

    BITS = {"left": 1, "right": 2, "middle": 4}

    def __init__(self, tab):
        super().__init__(tab)
        self.down = []
        self.move_to("#burn")

    def send(self, kind, **details):
        buttons = sum(self.BITS[button] for button in self.down)
        self.tab.call("Input.dispatchMouseEvent", type=kind, buttons=buttons, **self.at, **details)

    def move_to(self, selector):
        self.at = point_on(self.tab, selector)
        self.send("mouseMoved", button=min(self.down, key=self.BITS.get, default="none"))

    def press(self, button="left"):
        self.down.append(button)
        self.send("mousePressed", button=button, clickCount=1)

    def release(self, button="left"):
        self.down.remove(button)
        self.send("mouseReleased", button=button, clickCount=1)
