#!/usr/bin/env python3
"""Pours with a mouse that has three buttons. A page test's has only the left."""
import random
import sys

sys.dont_write_bytecode = True
from page import HELD_CLOCK, expect, is_playing, let_pass, opened, your_handfuls


def press_or_let_go(tab, button):
    (tab.mouse_up if tab.is_down(button) else tab.mouse_down)(button)


def check_200_grams(tab, steps):
    tab.point_at("#pour")
    for button, milliseconds in steps:
        press_or_let_go(tab, button)
        let_pass(tab, milliseconds)
    let_pass(tab, 4000)
    handfuls = your_handfuls(tab)
    expect(f"{steps} pours 200 g: {handfuls}", handfuls == [200])


def check_alone(tab, button):
    tab.point_at("#pour")
    for _ in range(2):
        press_or_let_go(tab, button)
        let_pass(tab, 800)
    expect(f"the {button} button alone pours nothing", not your_handfuls(tab) and not is_playing(tab))


def check_drawn_steps(tab, draw):
    """Flour falls from when the left button goes down on the pour button, until it comes up."""
    tab.point_at("#pour")
    is_over, is_pouring = True, False
    steps, handfuls = [], []

    # So few steps neither fill the bowl nor call the old hand.
    while len(steps) < 30 and len(handfuls) < 6:
        step = draw.choice(["left", "left", "right", "middle", "slide"])
        steps.append(step)
        if step == "slide":
            is_over = not is_over
            tab.point_at("#pour" if is_over else ".weight")
        else:
            press_or_let_go(tab, step)
        if step == "left":
            is_pouring = tab.is_down("left") and is_over
            handfuls += [0] if is_pouring else []

        let_pass(tab, 120)
        if is_pouring:
            handfuls[-1] += 30
        if your_handfuls(tab) != handfuls:
            break
    shown = your_handfuls(tab)
    expect(f"{' '.join(steps)} pours {handfuls}: {shown}", shown == handfuls)


for other in ["right", "middle"]:
    for steps in [
        [("left", 400), (other, 400), ("left", 400), (other, 0)],
        [(other, 400), ("left", 800), ("left", 400), (other, 0)],
        [("left", 400), (other, 200), (other, 200), ("left", 0)],
    ]:
        with opened("with its clock held", HELD_CLOCK) as tab:
            check_200_grams(tab, steps)
    with opened("with its clock held", HELD_CLOCK) as tab:
        check_alone(tab, other)

for seed in range(16):
    with opened("with its clock held", HELD_CLOCK) as tab:
        check_drawn_steps(tab, random.Random(seed))
