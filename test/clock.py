#!/usr/bin/env python3
"""Checks what the round does when the page's clock and the sound's part company."""
import sys
import time

sys.dont_write_bytecode = True
from hearing import wait_for_rest
from page import CLOCKS, MICROPHONE, PLAY_BUTTON, SPACE, cooks, expect, opened, wait_for_drawing
from page import wait_until, weight


def check_sleeping(tab):
    start = time.monotonic()
    tab.press_in(PLAY_BUTTON, SPACE)
    wait_until("Agnes begins", lambda: weight(tab) > 0)

    # A sleeping device makes no sound, but on some systems the page's clock runs on.
    tab.evaluate("clocks.leapPage(60_000)")
    wait_for_drawing(tab)
    count = len(cooks(tab))
    expect("no generation goes by during a sleep", count <= 1 + (time.monotonic() - start) / 14)


def check_sticking(tab):
    tab.key_down(SPACE)
    wait_until("the sound starts", lambda: tab.evaluate("microphone.context?.currentTime > 0"))
    tab.evaluate("clocks.stickFor(3000)")
    tab.key_up(SPACE)
    wait_for_drawing(tab)

    # That's 750 g or more, but the sound's clock moves a whole buffer at a time.
    expect("a page that was stuck keeps the flour that you heard fall", weight(tab) > 700)


def check_resting(tab):
    tab.key_down(SPACE)
    tab.evaluate(f"document.querySelector('{PLAY_BUTTON}').click()")
    wait_for_rest(tab, "the sound rests if you pause while pouring")
    tab.key_up(SPACE)
    wait_for_rest(tab, "it still rests after you let go")


for check in [check_sleeping, check_sticking, check_resting]:
    with opened("with a microphone", MICROPHONE + CLOCKS) as tab:
        check(tab)
