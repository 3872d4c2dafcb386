#!/usr/bin/env python3
"""Freezes a tab and changes the site's data behind its back, which a page test can only imitate."""
import sys

sys.dont_write_bytecode = True
from support.chromium import open_page, serve_site
from support.clocks import AUTOPILOT, STEADY_YEAR, fly
from support.controls import click, leave_window
from support.reading import all_shown, expect, expect_paused_at, shown

FIGURES = "#date, #tilt, #fuel, #spills, .paused h2"


def fall_asleep_in_year_20(tab):
    fly(tab, 20 * STEADY_YEAR)
    leave_window(tab)
    tab.call("Page.setWebLifecycleState", state="frozen")


def wake(tab):
    tab.call("Page.setWebLifecycleState", state="active")
    tab.call("Page.bringToFront")


address = serve_site()
with open_page(address + "?village=4021", AUTOPILOT) as tab:
    fall_asleep_in_year_20(tab)
    tab.call("Storage.clearDataForOrigin", origin=address.rstrip("/"), storageTypes="all")
    second = tab.browser.open_tab(address, AUTOPILOT)
    second.wait_until("!!document.querySelector('.welcome')", "The data wasn't cleared.")

    wake(tab)
    tab.wait_until("!!document.querySelector('.unkept, .welcome')", "The tab didn't wake.")
    expect(all_shown(tab, FIGURES), ["Winter, Year 20", "0°", "20,390", "50", "Paused"], "On waking")
    fly(tab, [1])
    tab.reload()
    expect(all_shown(tab, FIGURES), ["Spring, Year 21", "2°", "20,388", "50", "Paused"], "Reloaded")

with open_page(address + "?village=4021", AUTOPILOT) as tab:
    fall_asleep_in_year_20(tab)
    second = tab.browser.open_tab(address + "?village=7", AUTOPILOT)
    click(second, "Abandon it")
    second.wait_until("!!document.querySelector('.welcome')", "The voyage wasn't abandoned.")
    fly(second, [6])
    leave_window(second)

    wake(tab)
    expect_paused_at(tab, "12°", "32,948")
    expect(shown(tab, ".paused .village"), "Village 7", "On waking after a yes in another tab")
