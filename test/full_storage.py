#!/usr/bin/env python3
"""Fills the browser's storage to its last letter, where a page test can only refuse every write."""
import sys

sys.dont_write_bytecode = True
from support.chromium import open_page, serve_site
from support.clocks import AUTOPILOT, STEADY_YEAR, fly
from support.controls import click
from support.reading import expect, logbook, reload_in

address = serve_site()
FILL_STORAGE = """
for (let size = 1 << 22; size >= 1; size >>= 1) {
  try { localStorage.filler = (localStorage.filler ?? '') + 'x'.repeat(size) } catch {}
}
"""

with open_page(address, AUTOPILOT) as tab:
    fly(tab, [6])
    tab.evaluate(FILL_STORAGE)
    fly(tab, [17, 16, 8, 5] + 11 * STEADY_YEAR + [20])
    reload_in(tab, "Summer, Year 13")

# This leaves the voyage and the entries where earlier pages kept them, and nothing else.
USE_OLD_KEYS = """
for (const [key, text] of Object.entries(localStorage)) {
  localStorage.removeItem(key);
  if (key == 'flight') localStorage.voyage = text;
  if (key.startsWith('entries/')) localStorage[key.replace('entries/', 'logbook/')] = text;
}
"""

with open_page(address + "?village=4021", AUTOPILOT) as tab:
    fly(tab, [1, 5200])
    click(tab, "Fly this village again")
    fly(tab, [6])
    tab.evaluate(USE_OLD_KEYS + FILL_STORAGE)
    reload_in(tab, "Spring, Year 1")
    fly(tab, [14])
    reload_in(tab, "Summer, Year 1")
    flyby = "Village 4021, 0 spills We flew past in Year 38, at 40.0 km/s"
    expect(logbook(tab), [flyby], "After moving to new keys with no room to spare")
