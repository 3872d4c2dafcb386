"""What the page shows, and checks of it."""
import sys

from .controls import click

# The small words on the engine's button.
FREE, HELD, CLICKED_ON = "or hold Space", "Let go to level out", "Click again to level out"

# How the logbook lists the steady plan in Village 4021.
ARRIVED = "Village 4021, 120 spills BestHome at last, in Year 78"


def shown(tab, selector):
    return tab.evaluate(f"document.querySelector('{selector}').textContent")


def all_shown(tab, selector):
    return tab.evaluate(f"[...document.querySelectorAll('{selector}')].map(it => it.textContent)")


def button_words(tab):
    return shown(tab, "#burn small")


def logbook(tab):
    click(tab, "Logbook")
    return all_shown(tab, ".logbook li")


def expect(found, wanted, when):
    if found != wanted:
        sys.exit(f"{when}, the page has {found} and not {wanted}.")


def expect_paused_at(tab, tilt, fuel):
    """Waits for that much fuel, since news from another tab takes a moment. The voyage has to be kept."""
    tab.wait_until(f"fuel.textContent == '{fuel}'", f"The fuel doesn't come to {fuel}.", seconds=10)
    expect(all_shown(tab, "#tilt, .paused h2, .unkept"), [tilt, "Paused"], f"With {fuel} fuel")


def reload_in(tab, date):
    """Reloads the page, which has to come back paused at that date."""
    tab.reload()
    expect(all_shown(tab, ".paused h2, #date"), [date, "Paused"], "After a reload")
