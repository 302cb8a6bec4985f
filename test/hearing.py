"""How the scripts listen to what reaches the speaker, on a page that has microphone.js."""
import cmath
import math
import time

from page import PLAY_BUTTON, SPACE, wait_until


class Sound:
    """The last moment of one channel."""

    def __init__(self, rate, samples):
        self.rate = rate
        turn = math.tau / len(samples)
        self.tapered = [sample * (1 - math.cos(turn * i)) for i, sample in enumerate(samples)]
        self.power = sum(a * b for a, b in zip(samples, self.tapered)) / len(samples)

    def strength(self, cents):
        """The amplitude of the sine at this many cents above 264 Hz."""
        step = 1j * math.tau * 264 * 2 ** (cents / 1200) / self.rate
        total = sum(sample * cmath.exp(step * i) for i, sample in enumerate(self.tapered))
        return 2 * abs(total) / len(self.tapered)

    def has_note(self, cents, volume):
        """Whether a young voice is holding a note within a cent of this one."""
        strength = self.strength(cents)

        # A full voice is 0.13, and the room and her seat take that to between 0.09 and 0.28.
        is_as_loud_as_it_should_be = 0.06 < strength / (volume / 100) ** 2 < 0.35
        return is_as_loud_as_it_should_be and all(
            strength > self.strength(beside) for beside in (cents - 2, cents + 2)
        )

    def is_pure_octave(self):
        octave = self.strength(1200)
        return octave > 0.1 and octave * octave / 2 > 0.99 * self.power

    def is_silent(self):
        return self.power < 1e-10


def record(tab):
    """What's on the left, on the right and on a mono speaker, or nothing if there's no sound yet."""
    heard = tab.evaluate("microphone.record()")
    return [Sound(heard["rate"], samples) for samples in heard["channels"]] if heard else []


def is_heard(tab, condition):
    """Whether that's true of the sound on every channel."""
    sounds = record(tab)
    return sounds and all(condition(sound) for sound in sounds)


def wait_to_hear(tab, description, condition):
    # Listening twice rules out a pitch or a level that's only passed on the way to another.
    def is_held():
        if not is_heard(tab, condition):
            return False
        time.sleep(0.4)
        return is_heard(tab, condition)

    wait_until(description, is_held)


def wait_for_note(tab, description, cents, volume=80):
    wait_to_hear(tab, description, lambda sound: sound.has_note(cents, volume))


def start_the_choir(tab):
    tab.press_in(PLAY_BUTTON, SPACE)
    wait_until("the choir sings", lambda: tab.evaluate("microphone.record()?.channels[0].some(x => x)"))


def has_asked_for_sound(tab):
    return tab.evaluate("microphone.context") is not None


def is_resting(tab):
    return tab.evaluate("microphone.context.state") == "suspended"


def wait_for_rest(tab, description):
    # Waking takes a moment, so looking at once would miss it.
    time.sleep(1)
    wait_until(description, lambda: is_resting(tab))
