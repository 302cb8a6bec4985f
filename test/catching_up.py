#!/usr/bin/env python3
"""Checks how the page catches up with the choir after being stuck for long, by moving its clocks."""
import sys

sys.dont_write_bytecode = True
from hearing import Sound, start_the_choir, wait_to_hear
from page import CLOCKS, MICROPHONE, PLAY_BUTTON, SPACE, cooks, expect, opened, tap, wait_until
from page import weight


def check_sticking_for_long(tab):
    start_the_choir(tab)
    tab.evaluate("clocks.stickUntil(122_000)")
    wait_until(
        "after two minutes stuck, the window comes to nine rings, with Zofia the youngest",
        lambda: len(cooks(tab)) == 9 and cooks(tab)[0] == "Zofia",
    )


def check_pouring_while_behind(tab):
    start_the_choir(tab)

    # The tap comes straight after the gap, before the page has had a moment to catch up.
    rings = tab.evaluate("""(async () => {
      clocks.stickUntil(14_000 * 290 + 1000);
      const pour = document.querySelector("#pour");
      pour.click();
      pour.click();
      await new Promise(requestAnimationFrame);
      return document.querySelectorAll("tbody tr:has(.handful)").length;
    })()""")
    expect("after an hour stuck, the page draws before it has caught up", 1 < rings <= 10)
    wait_until(
        "a tap in that time is poured once it has, beside the 291st cook",
        lambda: cooks(tab)[:2] == ["You", "Agnes"] and len(cooks(tab)) == 11 and weight(tab) == 30,
    )


def check_singing_while_behind(tab):
    start_the_choir(tab)

    # Catching up on a year takes hours, and any round from along the way would spoil the unison.
    tab.evaluate("clocks.stickUntil(365 * 24 * 3_600_000)")
    wait_to_hear(tab, "the choir sings on while the page catches up", Sound.is_pure_octave)
    tab.press_in(PLAY_BUTTON, SPACE)
    wait_to_hear(tab, "Pause doesn't wait for that", Sound.is_silent)


def check_saving_while_stuck(tab):
    start_the_choir(tab)
    tap(tab, 1)

    # The first bowl is finished for you in the gap, and the second is tapped out straight after it.
    tab.evaluate("""{
      clocks.stickUntil(600_000);
      for (let click = 0; click < 13; click++) document.querySelector("#pour").click();
    }""")
    first, second = "-".join(["30"] + ["195"] * 6), "-".join(["30"] * 6 + ["1020"])
    wait_until(
        "a bowl that was finished while the page was stuck is saved, and so is the next",
        lambda: tab.evaluate("localStorage.recipes") == f"{second}\n{first}",
    )


def check_losing_time(tab):
    start_the_choir(tab)
    tab.evaluate("""{
      clocks.stopBoth();
      clocks.stickFor(15_000);
      dispatchEvent(new Event("blur"));
    }""")
    wait_until(
        "a page whose clocks missed a bowl goes on to the choir's",
        lambda: cooks(tab) == ["Ottilie", "Agnes"],
    )


for check in [
    check_sticking_for_long,
    check_pouring_while_behind,
    check_singing_while_behind,
    check_saving_while_stuck,
    check_losing_time,
]:
    with opened("with a microphone", MICROPHONE + CLOCKS) as tab:
        check(tab)
