#!/usr/bin/env python3
"""Plays the built page, and listens to what reaches the speaker.

A page test has no audio thread, so only this covers speaker.stet and chapel.stet. It runs in real
time, so each step waits for what it should hear, rather than for a set time.
"""
import cmath
import math
import sys
import time

sys.dont_write_bytecode = True
from page import PLAY_BUTTON, SPACE, opened, pour_the_largest_handful, script, wait_until, weight

HOME = {"key": "Home", "code": "Home", "windowsVirtualKeyCode": 36}
PAGE_UP = {"key": "PageUp", "code": "PageUp", "windowsVirtualKeyCode": 33}

VOLUME = ".volume input"


class Sound:
    """The last moment of one channel."""

    def __init__(self, rate, samples):
        self.rate = rate
        turn = math.tau / len(samples)
        self.tapered = [sample * (1 - math.cos(turn * i)) for i, sample in enumerate(samples)]
        self.power = sum(a * b for a, b in zip(samples, self.tapered)) / len(samples)

    def strength(self, cents):
        """The amplitude of the sine at this many cents above 264 Hz."""
        step = 1j * math.tau * 264 * 2 ** (cents / 1200) / self.rate
        total = sum(sample * cmath.exp(step * i) for i, sample in enumerate(self.tapered))
        return 2 * abs(total) / len(self.tapered)

    def has_note(self, cents, volume):
        """Whether a young voice is holding a note within a cent of this one."""
        strength = self.strength(cents)

        # A full voice is 0.13, and the room and her seat take that to between 0.09 and 0.28.
        is_as_loud_as_it_should_be = 0.06 < strength / (volume / 100) ** 2 < 0.35
        return is_as_loud_as_it_should_be and all(
            strength > self.strength(beside) for beside in (cents - 2, cents + 2)
        )

    def is_pure_octave(self):
        octave = self.strength(1200)
        return octave > 0.1 and octave * octave / 2 > 0.99 * self.power


def listen(tab):
    """What's on the left, on the right and on a mono speaker, or nothing if there's no sound yet."""
    heard = tab.evaluate("microphone.record()")
    if heard is None:
        return []
    mono = [(left + right) / 2 for left, right in zip(heard["left"], heard["right"])]
    return [Sound(heard["rate"], samples) for samples in (heard["left"], heard["right"], mono)]


def wait_to_hear(tab, description, condition):
    def is_heard():
        sounds = listen(tab)
        return sounds and all(condition(sound) for sound in sounds)

    # Listening twice rules out a pitch or a level that's only passed on the way to another.
    def is_held():
        if not is_heard():
            return False
        time.sleep(0.4)
        return is_heard()

    wait_until(description, is_held)


def wait_for_your_note(tab, description, volume=80):
    yours = weight(tab)
    wait_to_hear(tab, description, lambda sound: sound.has_note(yours, volume))


def pour_a_pinch(tab):
    """After this, the choir holds your note for another eight seconds."""
    before = weight(tab)
    tab.press_in("#pour", SPACE)
    wait_until("a tap pours a pinch", lambda: weight(tab) >= before + 30)


def set_volume(tab, percent):
    tab.press_in(VOLUME, HOME)
    for _ in range(percent // 10):
        tab.press_in(VOLUME, PAGE_UP)


def is_silent(sound):
    return sound.power < 1e-10


def check_pouring(tab):
    pour_the_largest_handful(tab)
    wait_to_hear(tab, "Agnes holds her first note", lambda sound: sound.has_note(204, 80))
    wait_for_your_note(tab, "you sing the weight that the window shows")


def check_pausing(tab):
    pour_a_pinch(tab)
    tab.press_in(PLAY_BUTTON, SPACE)
    wait_to_hear(tab, "Pause brings silence", is_silent)
    wait_until(
        "the audio thread then rests",
        lambda: tab.evaluate("microphone.context.state") == "suspended",
    )
    tab.press_in(PLAY_BUTTON, SPACE)
    wait_for_your_note(tab, "Listen takes up your note again")


def check_volume(tab):
    pour_a_pinch(tab)
    set_volume(tab, 30)
    wait_for_your_note(tab, "a lower volume is softer", volume=30)
    pour_a_pinch(tab)
    set_volume(tab, 0)
    wait_to_hear(tab, "the lowest volume is silent", is_silent)
    set_volume(tab, 80)


def check_unison(tab):
    for _ in range(3):
        tab.press_in("#pour", SPACE)

    # The sound's clock stalls, as it may when headphones are plugged in, and has to catch up.
    tab.evaluate("microphone.context.suspend()")
    time.sleep(2.5)
    tab.evaluate("microphone.context.resume()")
    wait_to_hear(
        tab,
        "the bowl closes on one pure octave, while the window shows it full",
        lambda sound: sound.is_pure_octave() and weight(tab) == 1200,
    )


def check_page(sample_rate):
    first_script = f"{script('microphone.js')} microphone.sampleRate = {sample_rate};"
    with opened(f"at {sample_rate} Hz", first_script) as tab:
        check_pouring(tab)
        check_pausing(tab)
        check_volume(tab)
        check_unison(tab)


# A sample rate that was taken for granted would put one of these out of tune.
if __name__ == "__main__":
    check_page(44_100)
    check_page(48_000)
