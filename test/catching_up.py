#!/usr/bin/env python3
"""Checks how the page catches up with the choir after being stuck for long, by moving its clocks."""
import sys

sys.dont_write_bytecode = True
from hearing import Sound, start_the_choir, wait_to_hear
from page import PLAY_BUTTON, SPACE, cooks, expect, opened, script, tap, wait_until, weight

# A page that was stuck finds that both clocks have run on. They then stop, at this many seconds
# after Listen, so that what it should show doesn't depend on this machine's speed.
STICK_UNTIL = """seconds => {
  const page = listenedAt + 1000 * seconds;
  const sound = microphone.context.currentTime + (page - performance.now()) / 1000;
  performance.now = () => page;
  Object.defineProperty(microphone.context, "currentTime", { value: sound, configurable: true });
}"""


def listen(tab):
    tab.evaluate("addEventListener('click', () => window.listenedAt ??= performance.now(), true)")
    start_the_choir(tab)


def check_sticking_for_long(tab):
    listen(tab)
    tab.evaluate(f"({STICK_UNTIL})(122)")
    wait_until(
        "after two minutes stuck, the window comes to nine rings, with Zofia the youngest",
        lambda: len(cooks(tab)) == 9 and cooks(tab)[0] == "Zofia",
    )


def check_pouring_while_behind(tab):
    listen(tab)

    # The tap comes straight after the gap, before the page has had a moment to catch up.
    rings = tab.evaluate(f"""(async () => {{
      ({STICK_UNTIL})(14 * 290 + 1);
      const pour = document.querySelector("#pour");
      pour.click();
      pour.click();
      await new Promise(requestAnimationFrame);
      return document.querySelectorAll("tbody tr:has(.handful)").length;
    }})()""")
    expect("after an hour stuck, the page draws before it has caught up", 1 < rings <= 10)
    wait_until(
        "a tap in that time is poured once it has, beside the 291st cook",
        lambda: cooks(tab)[:2] == ["You", "Agnes"] and len(cooks(tab)) == 11 and weight(tab) == 30,
    )


def check_singing_while_behind(tab):
    listen(tab)

    # Catching up on a year takes hours, and any round from along the way would spoil the unison.
    tab.evaluate(f"({STICK_UNTIL})(365 * 24 * 3600)")
    wait_to_hear(tab, "the choir sings on while the page catches up", Sound.is_pure_octave)
    tab.press_in(PLAY_BUTTON, SPACE)
    wait_to_hear(tab, "Pause doesn't wait for that", Sound.is_silent)


def check_saving_while_stuck(tab):
    listen(tab)
    tap(tab, 1)

    # The first bowl is finished for you in the gap, and the second is tapped out straight after it.
    tab.evaluate(f"""{{
      ({STICK_UNTIL})(600);
      for (let click = 0; click < 13; click++) document.querySelector("#pour").click();
    }}""")
    first, second = "-".join(["30"] + ["195"] * 6), "-".join(["30"] * 6 + ["1020"])
    wait_until(
        "a bowl that was finished while the page was stuck is saved, and so is the next",
        lambda: tab.evaluate("localStorage.recipes") == f"{second}\n{first}",
    )


def check_losing_time(tab):
    listen(tab)
    tab.evaluate(f"""{{
      const context = microphone.context;
      const heard = Object.getOwnPropertyDescriptor(BaseAudioContext.prototype, "currentTime").get;
      const [until, deadline] = [context.currentTime + 15, Date.now() + 45_000];
      ({STICK_UNTIL})((performance.now() - listenedAt) / 1000);
      while (heard.call(context) < until && Date.now() < deadline);
      dispatchEvent(new Event("blur"));
    }}""")
    wait_until(
        "a page whose clocks missed a bowl goes on to the choir's",
        lambda: cooks(tab) == ["Ottilie", "Agnes"],
    )


if __name__ == "__main__":
    for check in [
        check_sticking_for_long,
        check_pouring_while_behind,
        check_singing_while_behind,
        check_saving_while_stuck,
        check_losing_time,
    ]:
        with opened("with a microphone", script("microphone.js")) as tab:
            check(tab)
