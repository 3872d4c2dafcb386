"""The page's clock, under a script's control. Give one of these to `open_page` as its first script.

STEPPED_CLOCK, with `pass_weeks`, is for a script that works the button itself, by controls.py. The
page paints and takes real input as usual, so each week takes two real frames.

AUTOPILOT, with `fly`, is for years and whole voyages. It works Space itself, by a plan, and takes
no real frames, so it's much faster. But nothing is painted, and its presses allow no sound.
"""

STEADY_YEAR = [23, 16, 8, 5]

# Frames come as usual, but their time only moves when asked, so a slow machine changes nothing.
STEPPED_CLOCK = """
{
  const nextFrame = requestAnimationFrame;
  const settle = () => new Promise(done => nextFrame(() => nextFrame(done)));
  let time = 0;
  window.requestAnimationFrame = then => nextFrame(() => then(time));
  window.passWeeks = async weeks => {
    await settle();
    for (let week = 0; week < weeks; week++) {
      time += 70;
      await settle();
    }
  };

  window.stall = seconds => {
    time += 1000 * seconds;
    return settle();
  };
}
"""


def pass_weeks(tab, weeks):
    tab.finish(f"passWeeks({weeks})")


def stall(tab, seconds):
    """Gives the page its next frame only after this long."""
    tab.finish(f"stall({seconds})")


# Frames come only when `fly` asks for them.
AUTOPILOT = """
{
  HTMLCanvasElement.prototype.getContext = () => null;
  let time = 0, waiting = [];
  window.requestAnimationFrame = then => waiting.push(then);
  const settle = () => scheduler.postTask(() => {});
  const frame = async weeks => {
    time += 70 * weeks;
    waiting.splice(0).forEach(then => then(time));
    await settle();
  };

  const space = async isDown => {
    const event = new KeyboardEvent(isDown ? 'keydown' : 'keyup', {key: ' ', bubbles: true});
    document.querySelector('main').dispatchEvent(event);
    await settle();
    await frame(0);
  };

  window.fly = async (plan, year) => {
    const isDone = () => !document.querySelector('#burn') || date.textContent.endsWith(` ${year}`);
    for (let [index, weeks] of plan.entries()) {
      if (isDone()) return;
      await space(index % 2 == 0);
      for (; weeks > 0 && !isDone(); weeks -= 3) await frame(Math.min(weeks, 3));
    }
  };
}
"""


def fly(tab, plan, year=0):
    """`plan` is how many weeks to hold, then to rest, and so on. It stops at the ending, or in `year`."""
    tab.finish(f"fly({plan}, {year})")
