#!/usr/bin/env python3
"""Flies for years with damaged settings and with two tabs, and checks which keys that leaves."""
import sys

sys.dont_write_bytecode = True
from support.chromium import open_page, serve_site
from support.clocks import AUTOPILOT, STEADY_YEAR, fly
from support.controls import click, leave_window
from support.reading import ARRIVED, all_shown, expect, expect_paused_at, logbook, shown

address = serve_site()
with open_page(address + "?village=4021", AUTOPILOT) as tab:
    fly(tab, [6])
    tab.evaluate("for (const key of ['sound', 'villagers-view', 'fewest-spills']) localStorage[key] = '{oops'")
    tab.reload()
    expect_paused_at(tab, "12°", "32,948")
    expect(all_shown(tab, ".tools [aria-pressed=false]"), ["", ""], "For the settings that are off")
    expect(all_shown(tab, ".toast"), [], "For messages")
    fly(tab, [17, 16, 8, 5] + 100 * STEADY_YEAR)
    expect(shown(tab, "#best"), "Best arrival: 120 spills", "After a damaged record")

with open_page(address + "?village=4021", AUTOPILOT) as first:
    fly(first, 100 * STEADY_YEAR)
    click(first, "Fly this village again")
    fly(first, 20 * STEADY_YEAR)
    leave_window(first)

    second = first.browser.open_tab(address, AUTOPILOT)
    expect_paused_at(second, "0°", "20,390")
    expect((shown(second, "#spills"), logbook(second)), ("50", [ARRIVED]), "In a second tab")
    for tab, tilt, fuel in [(second, "2°", "20,388"), (first, "4°", "20,384")]:
        fly(tab, [1])
        leave_window(tab)
        expect_paused_at(first, tilt, fuel)
        expect_paused_at(second, tilt, fuel)

    # Tabs that stay open through a new release share these with it. Stet has a key of its own too.
    stored = first.evaluate("Object.keys(localStorage)")
    keys = sorted(key.split("/")[0] for key in stored if not key.startswith("stet:"))
    expect(keys, ["entries", "fewest-spills", "flight", "old-tabs-shut-out", "stamp"], "In storage")
