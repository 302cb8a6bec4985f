#!/usr/bin/env python3
"""Keeps the page from loading its sound, and listens for it once the connection is back."""
import sys

sys.dont_write_bytecode = True
from page import PLAY_BUTTON, SPACE, expect, let_pass, notices, opened, script, wait_until, weight
from speaker import listen

FIRST_SCRIPT = script("microphone.js") + script("held_clock.js")


def drop_connection(request):
    request.close_connection = True


def wait_for_notice(tab):
    wait_until("a notice comes", lambda: notices(tab))
    notice = notices(tab)
    is_helpful = "couldn’t be loaded" in notice and "Listen" in notice and "browser" not in notice
    expect(f"it says what to do, and doesn't blame the browser: {notice}", is_helpful)


def wait_for_note(tab, cents):
    def is_heard():
        sounds = listen(tab)
        return sounds and all(sound.has_note(cents, 80) for sound in sounds)

    wait_until(f"the choir sings {cents} cents", is_heard)
    expect("the notice has gone", not notices(tab))


def check_listening_again(tab):
    tab.server.fault = drop_connection
    tab.press_in(PLAY_BUTTON, SPACE)
    wait_for_notice(tab)
    let_pass(tab, 3200)
    expect("the window plays", weight(tab) == 316)

    tab.server.fault = None
    for _ in ["Pause", "Listen"]:
        tab.press_in(PLAY_BUTTON, SPACE)
    wait_for_note(tab, 316)


with opened("with a microphone", FIRST_SCRIPT) as tab:
    check_listening_again(tab)
