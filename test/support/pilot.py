"""Works the button to the week, much faster than a voyage really runs."""

STEADY_YEAR = [23, 16, 8, 5]

# Frames come only when `fly` asks for them, and nothing is painted.
PILOT = """
{
  HTMLCanvasElement.prototype.getContext = () => null;
  let time = 0, waiting = [];
  window.requestAnimationFrame = then => waiting.push(then);
  const settle = () => scheduler.postTask(() => {});
  const frame = async weeks => {
    time += 70 * weeks;
    waiting.splice(0).forEach(then => then(time));
    await settle();
  };

  const space = async isDown => {
    const event = new KeyboardEvent(isDown ? 'keydown' : 'keyup', {key: ' ', bubbles: true});
    document.querySelector('main').dispatchEvent(event);
    await settle();
    await frame(0);
  };

  // `plan` is how many weeks to hold, then to rest, and so on. It stops at the ending, or in `year`.
  window.fly = async (plan, year) => {
    const isDone = () => !document.querySelector('#burn') || date.textContent.endsWith(` ${year}`);
    for (let [index, weeks] of plan.entries()) {
      if (isDone()) return;
      await space(index % 2 == 0);
      for (; weeks > 0 && !isDone(); weeks -= 3) await frame(Math.min(weeks, 3));
    }
  };
}
"""


def fly(tab, plan, year=0):
    tab.call("Runtime.evaluate", expression=f"fly({plan}, {year})", awaitPromise=True)


def all_shown(tab, selector):
    return tab.evaluate(f"[...document.querySelectorAll('{selector}')].map(it => it.textContent)")


def click(tab, words):
    button = f"[...document.querySelectorAll('button')].find(it => it.textContent == '{words}')"
    tab.wait_until(f"{button}?.disabled === false", f"{words} can't be pressed.")
    tab.evaluate(f"{button}.click()")


def logbook(tab):
    click(tab, "Logbook")
    return all_shown(tab, ".logbook li")
