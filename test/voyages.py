#!/usr/bin/env python3
"""Flies whole voyages to the week, with reloads, which would take a page test minutes."""
import sys

sys.dont_write_bytecode = True
from support.chromium import open_page, serve_site
from support.clocks import AUTOPILOT, STEADY_YEAR, fly
from support.controls import click
from support.reading import ARRIVED, all_shown, expect, logbook, reload_in, shown

address = serve_site()
with open_page(address + "?village=4021", AUTOPILOT) as tab:
    fly(tab, 100 * STEADY_YEAR)
    unbroken = all_shown(tab, ".chronicle li, .arrival h2, .gauges dd")

    click(tab, "Fly this village again")
    fly(tab, 12 * STEADY_YEAR + [20])
    reload_in(tab, "Summer, Year 13")
    fly(tab, [3, 16, 8, 5] + 26 * STEADY_YEAR + [23, 16])
    reload_in(tab, "Autumn, Year 40")
    fly(tab, [8, 5] + 20 * STEADY_YEAR, year=60)
    reload_in(tab, shown(tab, "#date").split(",")[0] + ", Year 60")
    fly(tab, 100 * STEADY_YEAR)
    expect(all_shown(tab, ".chronicle li, .arrival h2, .gauges dd"), unbroken, "After three reloads")
    expect(shown(tab, ".arrival h2"), "Home at last, in Year 78", "At the end")
    expect(shown(tab, "#verdict").split(". ")[1], "Of 43 houses, Colm's leans most, at 12.0°.", "At the end")

    # A page test's browser always agrees to copy.
    tab.evaluate("navigator.clipboard.writeText = () => Promise.reject(); document.execCommand = () => false")
    click(tab, "Copy link")
    tab.wait_until("!!document.querySelector('#link')", "A link that can't be copied isn't shown.")
    expect(tab.evaluate("getSelection().toString()"), address + "?village=4021", "Selected")

with open_page(address + "?village=4021", AUTOPILOT) as tab:
    fly(tab, 100 * STEADY_YEAR)
    click(tab, "Fly this village again")
    fly(tab, [5200])
    weddings = [line for line in all_shown(tab, ".chronicle p") if " married " in line]
    expect(weddings[-1].startswith("Milo, ") and "married Suki" in weddings[-1], True, "For Milo")
    expect(logbook(tab), ["Village 4021, 119 spills The lamp went out in Year 100", ARRIVED], "Listed")

with open_page(address + "?village=4021", AUTOPILOT + "localStorage['fewest-spills'] ??= '30'") as tab:
    fly(tab, 100 * STEADY_YEAR)
    tab.visit(address + "?village=7")
    fly(tab, 100 * STEADY_YEAR)
    expect(logbook(tab), ["Village 7, 120 spills Home at last, in Year 78", ARRIVED], "After a tie")
    for village in range(20):
        tab.visit(f"{address}?village={village % 2}")
        fly(tab, [1, 5200])

    tab.reload()
    flybys = [f"Village {village}, 0 spills We flew past in Year 38, at 40.0 km/s" for village in 10 * [1, 0]]
    expect(logbook(tab), flybys + [ARRIVED], "After 22 voyages")
    expect(shown(tab, "#best"), "Best arrival: 30 spills", "After 22 voyages")
    stored = tab.evaluate("Object.keys(localStorage).filter(key => key.startsWith('entries/')).length")
    expect(stored, 21, "For the count of entries in storage")

# A page test can fill its storage, but can't have the browser refuse even to read it.
REFUSE_STORAGE = """
for (const name of ['localStorage', 'sessionStorage', 'indexedDB']) {
  Object.defineProperty(window, name, {get() { throw new DOMException('No.', 'SecurityError') }});
}
"""

with open_page(address, AUTOPILOT + REFUSE_STORAGE) as tab:
    fly(tab, [6])
    expect(all_shown(tab, "#tilt, #fuel"), ["12°", "32,948"], "With no storage")
    expect(shown(tab, ".unkept"), "This voyage won't be kept.", "With no storage")
