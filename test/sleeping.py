#!/usr/bin/env python3
"""Freezes a tab and clears the site's data behind its back, which a page test can only imitate."""
import sys

sys.dont_write_bytecode = True
from support.chromium import open_page, serve_site
from support.clocks import AUTOPILOT, STEADY_YEAR, fly
from support.controls import leave_window
from support.reading import all_shown, expect

FIGURES = "#date, #tilt, #fuel, #spills, .paused h2"

address = serve_site()
with open_page(address + "?village=4021", AUTOPILOT) as tab:
    fly(tab, 20 * STEADY_YEAR)
    leave_window(tab)
    tab.call("Page.setWebLifecycleState", state="frozen")
    tab.call("Storage.clearDataForOrigin", origin=address.rstrip("/"), storageTypes="all")
    second = tab.browser.open_tab(address, AUTOPILOT)
    second.wait_until("!!document.querySelector('.welcome')", "The data wasn't cleared.")

    tab.call("Page.setWebLifecycleState", state="active")
    tab.call("Page.bringToFront")
    tab.wait_until("!!document.querySelector('.unkept, .welcome')", "The tab didn't wake.")
    expect(all_shown(tab, FIGURES), ["Winter, Year 20", "0°", "20,390", "50", "Paused"], "On waking")
    fly(tab, [1])
    tab.reload()
    expect(all_shown(tab, FIGURES), ["Spring, Year 21", "2°", "20,388", "50", "Paused"], "Reloaded")
