#!/usr/bin/env python3
"""Checks that the room's echo doesn't swallow a note, which would sound like a voice leaving."""
import sys

sys.dont_write_bytecode = True
from page import PLAY_BUTTON, SPACE, expect, opened, script, wait_until


def check_room(sample_rate):
    first_script = f"{script('clap.js')} clap.sampleRate = {sample_rate};"
    with opened(f"at {sample_rate} Hz", first_script) as tab:
        tab.press_in(PLAY_BUTTON, SPACE)
        wait_until("the sound is connected", lambda: tab.evaluate("clap.isConnected"))
        channels = tab.evaluate("clap.measure()")

    for name, strengths in zip(["left", "right", "mono"], channels):
        least = min(strengths)
        cents = strengths.index(least)
        expect(f"{name}: the faintest note, {cents} g, is at {least:.2f} of its strength", least > 0.5)


# These run from a headset's rate during a call to a studio's.
for rate in [16_000, 24_000, 44_100, 48_000, 96_000]:
    check_room(rate)
