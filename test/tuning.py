#!/usr/bin/env python3
"""Checks that tuning reaches the speaker, when the arrows scroll instead, and tuning on a stuck page."""
import sys

sys.dont_write_bytecode = True
from hearing import has_asked_for_sound, is_resting, start_the_choir, wait_for_note, wait_for_rest
from page import CLOCKS, DOWN, MICROPHONE, PLAY_BUTTON, SPACE, UP, expect, opened
from page import pour_the_largest_handful, tap, wait_until, weight, your_handfuls

SHIFT = {"modifiers": 8}

# This hears each key after the page has.
WATCH_KEYS = "addEventListener('keydown', event => setTimeout(() => window.wasTaken = event.defaultPrevented))"


def check_hearing(tab):
    tab.press_in("#pour", UP)
    tab.press_in(".tuning button", SPACE)
    expect("tuning before Listen starts no sound", not has_asked_for_sound(tab))

    pour_the_largest_handful(tab)
    tab.press_in("#pour", DOWN | SHIFT)
    for _ in range(2):
        tab.press_in("#pour", UP)
    wait_for_note(tab, "you sing the weight that you tuned", 1012)

    tab.press_in(PLAY_BUTTON, SPACE)
    wait_for_rest(tab, "the audio thread rests in a pause")
    for _ in range(2):
        tab.press_in("#pour", DOWN)
    wait_until("tuning then leaves it resting", lambda: weight(tab) == 1010 and is_resting(tab))
    tab.press_in(PLAY_BUTTON, SPACE)
    wait_for_note(tab, "Listen takes up the note that you tuned in the pause", 1010)


def is_down_taken(tab):
    tab.press_in("#pour", DOWN)
    return tab.evaluate("new Promise(resolve => setTimeout(() => resolve(wasTaken)))")


def check_scrolling(tab):
    expect("before your turn, Down is left to the browser", not is_down_taken(tab))
    wait_until("it scrolls the page", lambda: tab.evaluate("scrollY") > 0)
    tap(tab, 1)
    expect("in your turn it isn't, even with a pinch that can't be made lighter", is_down_taken(tab))
    tap(tab, 6)
    wait_until("after your turn, it's the browser's again", lambda: not is_down_taken(tab))


def check_order_while_behind(tab):
    start_the_choir(tab)

    # The first Up comes before your turn, and the second while the flour is falling.
    taken = tab.evaluate("""{
      clocks.stickUntil(14_000 * 290 + 1000);
      const pour = document.querySelector("#pour");
      const more = document.querySelectorAll(".tuning button")[1];
      const up = shiftKey => !pour.dispatchEvent(
        new KeyboardEvent("keydown", { key: "ArrowUp", shiftKey, bubbles: true, cancelable: true }),
      );
      const taken = [up()];
      pour.click();
      taken.push(up());
      pour.click();
      taken.push(up(true));
      pour.click();
      pour.click();
      more.click();
      taken.push(up());
      taken;
    }""")
    expect("a page that's behind keeps the arrows once you've pressed", taken == [False, True, True, True])
    wait_until("tuning counts in order with your presses", lambda: your_handfuls(tab) == [40, 32])


for check in [check_hearing, check_scrolling, check_order_while_behind]:
    with opened("with a microphone", MICROPHONE + CLOCKS + WATCH_KEYS) as tab:
        check(tab)
