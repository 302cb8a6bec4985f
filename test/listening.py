#!/usr/bin/env python3
"""Checks that what you choose reaches the speaker, and that it never changes the family."""
import sys

sys.dont_write_bytecode = True
from hearing import has_asked_for_sound, record
from page import cooks, expect, opened, pour_the_largest_handful, script, tap, wait_until

CONTROLS = """
  window.switchOriginal = () => document.querySelector("[role=switch]").click();
  window.names = () => [...document.querySelectorAll("button.cook")];
  window.choose = name => names().find(button => button.textContent == name).click();
"""

# Both clocks leap a year and run on, which leaves the page hours of catching up.
FALL_BEHIND = """{
  const year = 365 * 24 * 3600;
  const now = performance.now.bind(performance);
  const heard = Object.getOwnPropertyDescriptor(BaseAudioContext.prototype, "currentTime").get;
  performance.now = () => now() + 1000 * year;
  Object.defineProperty(microphone.context, "currentTime", { get() { return heard.call(this) + year } });
}"""

# Every load draws the same family, and time only passes when it's told to.
SAME_DRAW = """
  let drawn = 1;
  crypto.getRandomValues = array => {
    const bytes = new Uint8Array(array.buffer, array.byteOffset, array.byteLength);
    for (const i of bytes.keys()) bytes[i] = drawn = drawn * 48271 % 2147483647;
    return array;
  };
  delete window.AudioContext;
  window.now = 0;
  performance.now = () => now;
"""

# Returns the book at each step, and then what's saved.
FIVE_MINUTES = """async isFussy => {
  const seen = [];
  document.querySelector(".controls button").click();
  for (let step = 0; step < 175; step++) {
    if (isFussy) names()[step % names().length].click();
    if (isFussy && step % 3 == 0) switchOriginal();
    if (step % 60 == 20) {
      for (let click = 0; click < 8; click++, now += 300) document.querySelector("#pour").click();
    }
    now += 1700;
    await new Promise(requestAnimationFrame);
    await new Promise(resolve => setTimeout(resolve));
    const book = names().map(button => button.closest("tr").textContent);
    seen.push([book, document.querySelector(".weight").textContent]);
  }
  return [seen, localStorage.recipes];
}"""


def strength(tab, cents):
    """On the left, where Agnes drifts to when she isn't singled out."""
    sounds = record(tab)
    return sounds[0].strength(cents) if sounds else 0


def hold_the_first_note(tab):
    """Returns the strength of Agnes's note, which the choir holds for eight seconds."""
    pour_the_largest_handful(tab)
    return strength(tab, 204)


def check_choosing(tab):
    tab.evaluate("choose('Agnes')")
    expect("choosing before Listen starts no sound", not has_asked_for_sound(tab))
    full = hold_the_first_note(tab)
    tap(tab, 6)
    wait_until("Maud joins", lambda: cooks(tab) == ["Maud", "You", "Agnes"])

    def is_agnes_between(least, most):
        return least < strength(tab, 204) / full < most

    # This turn holds the choir on its first note.
    tap(tab, 1)
    wait_until("Agnes is still a full voice", lambda: is_agnes_between(0.95, 1.05))
    tab.evaluate("choose('Maud')")
    wait_until("she's lowered when you choose Maud", lambda: is_agnes_between(0.08, 0.12))


def check_original_while_behind(tab):
    tab.evaluate("choose('Agnes')")
    full = hold_the_first_note(tab)
    tab.evaluate(FALL_BEHIND)
    tab.evaluate("switchOriginal()")
    wait_until(
        "the original doubles Agnes's note, without waiting for the page to catch up",
        lambda: 1.9 < strength(tab, 204) / full < 2.1,
    )


def five_minutes(is_fussy):
    with opened("with a fixed draw", CONTROLS + SAME_DRAW) as tab:
        return tab.evaluate(f"({FIVE_MINUTES})({str(is_fussy).lower()})")


for check in [check_choosing, check_original_while_behind]:
    with opened("with a microphone", script("microphone.js") + CONTROLS) as tab:
        check(tab)

seen, saved = plain = five_minutes(is_fussy=False)
expect("five minutes fill the window, and your list", len(seen[-1][0]) >= 10 and saved)
expect("choosing and switching all the while changes none of it", five_minutes(is_fussy=True) == plain)
