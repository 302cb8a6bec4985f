#!/usr/bin/env python3
"""Checks that the room's echo doesn't swallow a note, which would sound like a voice leaving."""
import sys

sys.dont_write_bytecode = True
from page import PLAY_BUTTON, SPACE, expect, opened, script, wait_until


def check_room(sample_rate, notes):
    first_script = f"{script('clap.js')} clap.sampleRate = {sample_rate};"
    with opened(f"at {sample_rate} Hz", first_script) as tab:
        tab.press_in(PLAY_BUTTON, SPACE)
        wait_until("the sound is connected", lambda: tab.evaluate("clap.isConnected"))
        channels = tab.evaluate(f"clap.measure({notes})")

    for name, strengths in zip(["left", "right", "mono"], channels):
        least, cents = min(zip(strengths, notes))
        expect(f"{name}: the faintest note, {cents} g, is at {least:.2f} of its strength", least > 0.5)


check_room(44_100, [653])
