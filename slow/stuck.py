#!/usr/bin/env python3
"""Sticks the built page for two real minutes, and listens to the choir once it's free."""
import pathlib
import sys
import time

sys.dont_write_bytecode = True
sys.path.insert(0, str(pathlib.Path(__file__).parent.parent / "test"))
from hearing import Sound, is_heard
from page import MICROPHONE, PLAY_BUTTON, SPACE, cooks, expect, opened

with opened("with a microphone", MICROPHONE) as tab:
    tab.press_in(PLAY_BUTTON, SPACE)
    start = time.monotonic()
    time.sleep(2)
    tab.evaluate("for (const until = Date.now() + 120_000; Date.now() < until; );")

    # The ninth bowl's unison rings from 122.7 seconds until 125.2.
    time.sleep(start + 124.9 - time.monotonic())
    expect("the unison comes on time", is_heard(tab, Sound.is_pure_octave))
    names = cooks(tab)
    expect("there are nine rings, with Zofia the youngest", len(names) == 9 and names[0] == "Zofia")
