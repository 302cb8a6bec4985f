#!/usr/bin/env python3
"""Pours with a mouse that has three buttons. A page test's has only the left."""
import sys

sys.dont_write_bytecode = True
from page import expect, is_playing, let_pass, opened, script, your_handfuls


def press_or_let_go(tab, button):
    (tab.mouse_up if tab.is_down(button) else tab.mouse_down)(button)


def check_200_grams(tab, steps):
    tab.point_at("#pour")
    for button, milliseconds in steps:
        press_or_let_go(tab, button)
        let_pass(tab, milliseconds)
    let_pass(tab, 4000)
    handfuls = your_handfuls(tab)
    expect(f"{steps} pours 200 g: {handfuls}", handfuls == [200])


def check_alone(tab, button):
    tab.point_at("#pour")
    for _ in range(2):
        press_or_let_go(tab, button)
        let_pass(tab, 800)
    expect(f"the {button} button alone pours nothing", not your_handfuls(tab) and not is_playing(tab))


for other in ["right", "middle"]:
    for steps in [
        [("left", 400), (other, 400), ("left", 400), (other, 0)],
        [(other, 400), ("left", 800), ("left", 400), (other, 0)],
        [("left", 400), (other, 200), (other, 200), ("left", 0)],
    ]:
        with opened("with its clock held", script("held_clock.js")) as tab:
            check_200_grams(tab, steps)
    with opened("with its clock held", script("held_clock.js")) as tab:
        check_alone(tab, other)
