#!/usr/bin/env python3
"""Plays the built page, and listens to what reaches the speaker.

A page test has no audio thread, so only this covers speaker.stet and chapel.stet. It runs in real
time, so each step waits for what it should hear, rather than for a set time.
"""
import sys
import time

sys.dont_write_bytecode = True
from hearing import Sound, wait_for_note, wait_for_rest, wait_to_hear
from page import MICROPHONE, PLAY_BUTTON, SPACE, opened, pour_the_largest_handful, wait_until, weight

HOME = {"key": "Home", "code": "Home", "windowsVirtualKeyCode": 36}
PAGE_UP = {"key": "PageUp", "code": "PageUp", "windowsVirtualKeyCode": 33}

VOLUME = ".volume input"


def pour_a_pinch(tab):
    """After this, the choir holds your note for another eight seconds."""
    before = weight(tab)
    tab.press_in("#pour", SPACE)
    wait_until("a tap pours a pinch", lambda: weight(tab) >= before + 30)


def set_volume(tab, percent):
    tab.press_in(VOLUME, HOME)
    for _ in range(percent // 10):
        tab.press_in(VOLUME, PAGE_UP)


def check_pouring(tab):
    pour_the_largest_handful(tab)
    wait_for_note(tab, "Agnes holds her first note", 204)
    wait_for_note(tab, "you sing the weight that the window shows", weight(tab))


def check_pausing(tab):
    pour_a_pinch(tab)
    tab.press_in(PLAY_BUTTON, SPACE)
    wait_to_hear(tab, "Pause brings silence", Sound.is_silent)
    wait_for_rest(tab, "the audio thread then rests")
    tab.press_in(PLAY_BUTTON, SPACE)
    wait_for_note(tab, "Listen takes up your note again", weight(tab))


def check_volume(tab):
    pour_a_pinch(tab)
    set_volume(tab, 30)
    wait_for_note(tab, "a lower volume is softer", weight(tab), volume=30)
    pour_a_pinch(tab)
    set_volume(tab, 0)
    wait_to_hear(tab, "the lowest volume is silent", Sound.is_silent)
    set_volume(tab, 80)


def check_unison(tab):
    for _ in range(3):
        tab.press_in("#pour", SPACE)

    # The sound's clock stalls, as it may when headphones are plugged in, and has to catch up.
    tab.evaluate("microphone.context.suspend()")
    time.sleep(2.5)
    tab.evaluate("microphone.context.resume()")
    wait_to_hear(
        tab,
        "the bowl closes on one pure octave, while the window shows it full",
        lambda sound: sound.is_pure_octave() and weight(tab) == 1200,
    )


def check_page(sample_rate):
    first_script = f"{MICROPHONE} microphone.sampleRate = {sample_rate};"
    with opened(f"at {sample_rate} Hz", first_script) as tab:
        check_pouring(tab)
        check_pausing(tab)
        check_volume(tab)
        check_unison(tab)


# A sample rate that was taken for granted would put one of these out of tune.
check_page(44_100)
check_page(48_000)
