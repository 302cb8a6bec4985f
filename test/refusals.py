#!/usr/bin/env python3
"""Plays the built page in a browser that refuses it an audio thread, the clipboard and storage."""
import sys

sys.dont_write_bytecode = True
from page import PLAY_BUTTON, SPACE, notices, opened, pour_the_largest_handful, tap, wait_until
from page import weight

TAB = {"key": "Tab", "code": "Tab", "windowsVirtualKeyCode": 9}

REFUSALS = """
delete BaseAudioContext.prototype.audioWorklet;
delete window.AudioWorkletNode;
delete Navigator.prototype.clipboard;
document.execCommand = () => false;
Object.defineProperty(window, "localStorage", {
  get() { throw new DOMException("Access is denied.", "SecurityError"); },
});
"""


def check_silence(tab):
    pour_the_largest_handful(tab)
    tap(tab, 6)
    wait_until("it says that there's no sound", lambda: "plays in silence" in notices(tab))
    wait_until("the bowl still fills", lambda: weight(tab) == 1200)
    wait_until("the next one begins", lambda: weight(tab) < 1200)

    # However slow the next steps are, there will still be time to join this bowl.
    tab.press_in(PLAY_BUTTON, SPACE)


def check_copying_by_hand(tab):
    address = f"{tab.address}?recipe=1020-30-30-30-30-30-30"
    tab.press_in(".share", SPACE)
    wait_until("the link is shown instead of copied", lambda: "wouldn’t copy" in notices(tab))
    tab.press_in(".share", TAB)
    wait_until("Tab selects all of it", lambda: tab.evaluate("getSelection().toString()") == address)


def check_second_bowl(tab):
    tap(tab, 6)
    wait_until("the link stays while you pour another bowl", lambda: "wouldn’t copy" in notices(tab))
    tap(tab, 1)
    wait_until("the link to the old one goes", lambda: "wouldn’t copy" not in notices(tab))


with opened("with no audio thread, clipboard or storage", REFUSALS) as tab:
    check_silence(tab)
    check_copying_by_hand(tab)
    check_second_bowl(tab)
