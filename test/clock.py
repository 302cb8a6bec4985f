#!/usr/bin/env python3
"""Checks what the round does when the page's clock and the sound's part company."""
import sys
import time

sys.dont_write_bytecode = True
from page import PLAY_BUTTON, SPACE, expect, opened, script, wait_until, weight

# A sleeping device makes no sound, but on some systems the page's clock runs on.
SLEEP_FOR_A_MINUTE = """{
  const now = performance.now.bind(performance);
  performance.now = () => now() + 60_000;
}"""


def wait_for_drawing(tab):
    for _ in range(3):
        tab.evaluate("new Promise(requestAnimationFrame)")


def check_sleeping(tab):
    start = time.monotonic()
    tab.press_in(PLAY_BUTTON, SPACE)
    wait_until("Agnes begins", lambda: weight(tab) > 0)
    tab.evaluate(SLEEP_FOR_A_MINUTE)
    wait_for_drawing(tab)
    cooks = tab.evaluate("document.querySelectorAll('tbody tr:has(.handful)').length")
    expect("no generation goes by during a sleep", cooks <= 1 + (time.monotonic() - start) / 14)


with opened("with a microphone", script("microphone.js")) as tab:
    check_sleeping(tab)
