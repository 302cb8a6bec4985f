#!/usr/bin/env python3
"""Fills the browser's real storage, which can have room for one bowl and not for two."""
import sys

sys.dont_write_bytecode = True
from page import HELD_CLOCK, expect, let_pass, opened, pour, tap

LEAVE_ROOM = """letters => {
  localStorage.ballast = "";
  for (let step = 1 << 23; step >= 1; step /= 2) {
    try { localStorage.ballast += "x".repeat(step) } catch {}
  }
  localStorage.ballast = localStorage.ballast.slice(letters);
}"""


def fill(tab, grams, room):
    tab.evaluate(f"({LEAVE_ROOM})({room})")
    pour(tab, grams)
    tap(tab, 6)
    let_pass(tab, 14_500)


def expect_bowls(tab, description, saved, listed, notice):
    """Each bowl is known by its first handful."""
    found = tab.evaluate("""[
      localStorage.recipes?.split("\\n").map(line => parseInt(line)) ?? [],
      [...document.querySelectorAll("button.recipe")].map(row => parseInt(row.textContent)),
      document.querySelector("section > [role=status]")?.textContent.split(".")[0] ?? null,
    ]""")
    expect(f"{description}: {found}", found == [saved, listed, notice])


with opened("with its clock held", HELD_CLOCK) as tab:
    fill(tab, 31, room=0)
    fill(tab, 32, room=0)
    notice = "This browser wouldn’t save your last bowl"
    expect_bowls(tab, "with no room, they're only listed", [], [32, 31], notice)

    fill(tab, 33, room=60)
    notice = "This browser wouldn’t save an earlier bowl"
    expect_bowls(tab, "with room for two, the newest are saved", [33, 32], [33, 32, 31], notice)

    fill(tab, 34, room=1000)
    expect_bowls(tab, "with room for all, all are", [34, 33, 32, 31], [34, 33, 32, 31], None)
