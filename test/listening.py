#!/usr/bin/env python3
"""Checks that what you choose reaches the speaker, and that it never changes the family."""
import sys

sys.dont_write_bytecode = True
from hearing import has_asked_for_sound, record
from page import CLOCKS, HELD_CLOCK, MICROPHONE, cooks, expect, opened, pour_the_largest_handful
from page import tap, wait_until

CONTROLS = """
  window.switchOriginal = () => document.querySelector("[role=switch]").click();
  window.names = () => [...document.querySelectorAll("button.cook")];
  window.choose = name => names().find(button => button.textContent == name).click();
"""

# Every load draws the same family, and makes no sound.
SAME_DRAW = """
  let drawn = 1;
  crypto.getRandomValues = array => {
    const bytes = new Uint8Array(array.buffer, array.byteOffset, array.byteLength);
    for (const i of bytes.keys()) bytes[i] = drawn = drawn * 48271 % 2147483647;
    return array;
  };
  delete window.AudioContext;
"""

# Returns the book at each step, and then what's saved.
FIVE_MINUTES = """async isFussy => {
  const seen = [];
  document.querySelector(".controls button").click();
  for (let step = 0; step < 175; step++) {
    if (isFussy) names()[step % names().length].click();
    if (isFussy && step % 3 == 0) switchOriginal();
    if (step % 60 == 20) {
      for (let click = 0; click < 8; click++) {
        document.querySelector("#pour").click();
        clocks.leapPage(300);
      }
    }
    await clocks.letPass(1700);
    const book = names().map(button => button.closest("tr").textContent);
    seen.push([book, document.querySelector(".weight").textContent]);
  }
  return [seen, localStorage.recipes];
}"""


def strength(tab, cents):
    """On the left, where Agnes drifts to when she isn't singled out."""
    sounds = record(tab)
    return sounds[0].strength(cents) if sounds else 0


def hold_the_first_note(tab):
    """Returns the strength of Agnes's note, which the choir holds for eight seconds."""
    pour_the_largest_handful(tab)
    return strength(tab, 204)


def check_choosing(tab):
    tab.evaluate("choose('Agnes')")
    expect("choosing before Listen starts no sound", not has_asked_for_sound(tab))
    full = hold_the_first_note(tab)
    tap(tab, 6)
    wait_until("Maud joins", lambda: cooks(tab) == ["Maud", "You", "Agnes"])

    def is_agnes_between(least, most):
        return least < strength(tab, 204) / full < most

    # This turn holds the choir on its first note.
    tap(tab, 1)
    wait_until("Agnes is still a full voice", lambda: is_agnes_between(0.95, 1.05))
    tab.evaluate("choose('Maud')")
    wait_until("she's lowered when you choose Maud", lambda: is_agnes_between(0.08, 0.12))


def check_original_while_behind(tab):
    tab.evaluate("choose('Agnes')")
    full = hold_the_first_note(tab)

    # This leaves the page hours of catching up.
    tab.evaluate("clocks.leapBoth(365 * 24 * 3_600_000)")
    tab.evaluate("switchOriginal()")
    wait_until(
        "the original doubles Agnes's note, without waiting for the page to catch up",
        lambda: 1.9 < strength(tab, 204) / full < 2.1,
    )


def five_minutes(is_fussy):
    with opened("with a fixed draw", HELD_CLOCK + CONTROLS + SAME_DRAW) as tab:
        return tab.evaluate(f"({FIVE_MINUTES})({str(is_fussy).lower()})")


for check in [check_choosing, check_original_while_behind]:
    with opened("with a microphone", MICROPHONE + CLOCKS + CONTROLS) as tab:
        check(tab)

seen, saved = plain = five_minutes(is_fussy=False)
expect("five minutes fill the window, and your list", len(seen[-1][0]) >= 10 and saved)
expect("choosing and switching all the while changes none of it", five_minutes(is_fussy=True) == plain)
