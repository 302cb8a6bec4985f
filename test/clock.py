#!/usr/bin/env python3
"""Checks what the round does when the page's clock and the sound's part company."""
import sys
import time

sys.dont_write_bytecode = True
from hearing import wait_for_rest
from page import PLAY_BUTTON, SPACE, cooks, expect, opened, script, wait_for_drawing, wait_until
from page import weight

# A sleeping device makes no sound, but on some systems the page's clock runs on.
SLEEP_FOR_A_MINUTE = """{
  const now = performance.now.bind(performance);
  performance.now = () => now() + 60_000;
}"""

# The sound goes on while the page is stuck, as it is behind a print dialog.
STICK_FOR_THREE_SECONDS = """{
  const [until, deadline] = [microphone.context.currentTime + 3, Date.now() + 45_000];
  while (microphone.context.currentTime < until && Date.now() < deadline);
}"""


def check_sleeping(tab):
    start = time.monotonic()
    tab.press_in(PLAY_BUTTON, SPACE)
    wait_until("Agnes begins", lambda: weight(tab) > 0)
    tab.evaluate(SLEEP_FOR_A_MINUTE)
    wait_for_drawing(tab)
    count = len(cooks(tab))
    expect("no generation goes by during a sleep", count <= 1 + (time.monotonic() - start) / 14)


def check_sticking(tab):
    tab.key_down(SPACE)
    wait_until("the sound starts", lambda: tab.evaluate("microphone.context?.currentTime > 0"))
    tab.evaluate(STICK_FOR_THREE_SECONDS)
    tab.key_up(SPACE)
    wait_for_drawing(tab)

    # That's 750 g or more, but the sound's clock moves a whole buffer at a time.
    expect("a page that was stuck keeps the flour that you heard fall", weight(tab) > 700)


def check_resting(tab):
    tab.key_down(SPACE)
    tab.evaluate(f"document.querySelector('{PLAY_BUTTON}').click()")
    wait_for_rest(tab, "the sound rests if you pause while pouring")
    tab.key_up(SPACE)
    wait_for_rest(tab, "it still rests after you let go")


for check in [check_sleeping, check_sticking, check_resting]:
    with opened("with a microphone", script("microphone.js")) as tab:
        check(tab)
