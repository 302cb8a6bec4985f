#!/usr/bin/env python3
"""Checks the page beside a scrollbar that takes up room, which a page test doesn't have."""
import sys

sys.dont_write_bytecode = True
from page import expect, opened, wait_until

POUR_BUTTON = "JSON.stringify(document.querySelector('#pour').getBoundingClientRect())"
TEN_RECIPES = "\n".join(f"{1020 - i}-30-30-30-30-30-{30 + i}" for i in range(10))


def save(tab, recipes):
    """The page hears of these as it would of another tab's."""
    tab.evaluate(f"localStorage.recipes = {recipes!r}")
    tab.evaluate("dispatchEvent(new StorageEvent('storage', { key: 'recipes', storageArea: localStorage }))")
    count = "document.querySelectorAll('ol li').length"
    wait_until("the list is drawn", lambda: tab.evaluate(count) == len(recipes.split()))


with opened("with a scrollbar", "") as tab:
    for width, height in [(820, 1180), (1920, 900)]:
        size = {"width": width, "height": height, "deviceScaleFactor": 1, "mobile": False}
        tab.call("Emulation.setDeviceMetricsOverride", **size)
        save(tab, "")
        before = tab.evaluate(POUR_BUTTON)
        save(tab, TEN_RECIPES)
        is_still = tab.evaluate(POUR_BUTTON) == before
        expect(f"at {width} by {height}, a long list doesn't move the pour button", is_still)
