"""What the page shows, and checks of it."""
import sys

from .controls import click

# The small words on the engine's button.
FREE, HELD, CLICKED_ON = "or hold Space", "Let go to level out", "Click again to level out"


def shown(tab, selector):
    return tab.evaluate(f"document.querySelector('{selector}').textContent")


def all_shown(tab, selector):
    return tab.evaluate(f"[...document.querySelectorAll('{selector}')].map(it => it.textContent)")


def button_words(tab):
    return shown(tab, "#burn small")


def logbook(tab):
    click(tab, "Logbook")
    return all_shown(tab, ".logbook li")


def expect(found, wanted, when):
    if found != wanted:
        sys.exit(f"{when}, the page has {found} and not {wanted}.")


def reload_in(tab, date):
    """Reloads the page, which has to come back paused at that date."""
    tab.reload()
    expect(all_shown(tab, ".paused h2, #date"), [date, "Paused"], "After a reload")
