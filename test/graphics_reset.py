#!/usr/bin/env python3
"""Has the browser reset its graphics, which wipes every canvas, and looks at the window again."""
import itertools
import sys

sys.dont_write_bytecode = True
from page import HELD_CLOCK, PLAY_BUTTON, SPACE, cooks, expect, is_playing, let_pass, opened
from page import wait_for_drawing, wait_until

# With these, the canvases are drawn in Chromium's graphics process, even if there's no GPU.
FLAGS = [
    "--enable-gpu",
    "--use-gl=angle",
    "--use-angle=swiftshader",
    "--enable-unsafe-swiftshader",
    "--ignore-gpu-blocklist",
    "--enable-gpu-rasterization",
]

# Reading a canvas itself would move it out of that process, so this reads a small copy.
CAMERA = """
window.restored = 0;
addEventListener("contextrestored", () => restored++, true);
window.photograph = () => ["#glow", "#glass"].flatMap(selector => {
  const pen = new OffscreenCanvas(60, 60).getContext("2d", { willReadFrequently: true });
  pen.imageSmoothingQuality = "high";
  pen.drawImage(document.querySelector(selector), 0, 0, 60, 60);
  return Array.from(pen.getImageData(0, 0, 60, 60).data);
});
"""

# Each canvas has its own event, and they may be some frames apart.
RESTORE_IN_TURN = """async order => {
  const canvases = order.map(place => document.querySelectorAll("canvas")[place]);
  for (const canvas of canvases) canvas.dispatchEvent(new Event("contextlost"));
  for (const canvas of canvases) {
    canvas.getContext("2d").reset();
    canvas.dispatchEvent(new Event("contextrestored"));
    for (const _ of [1, 2]) await new Promise(requestAnimationFrame);
  }
}"""


def photograph(tab):
    wait_for_drawing(tab)
    return tab.evaluate("photograph()")


def expect_picture(tab, description, before):
    difference = max(abs(now - then) for now, then in zip(photograph(tab), before))
    expect(f"{description}, and differs by {difference}", any(before) and difference == 0)


def check_resets(tab, stage):
    before, was_playing = photograph(tab), is_playing(tab)
    count = tab.evaluate("restored = 0, document.querySelectorAll('canvas').length")
    tab.call_browser("Browser.crashGpuProcess")
    wait_until("the graphics come back", lambda: tab.evaluate("restored") == count)
    expect_picture(tab, f"the window returns {stage}", before)

    for order in itertools.permutations(range(count)):
        tab.evaluate(f"({RESTORE_IN_TURN})({list(order)})")
        expect_picture(tab, f"so it does if its canvases come back as {order}", before)
    expect("the music neither starts nor stops", is_playing(tab) == was_playing)


def opened_on_graphics_process():
    return opened("on a graphics process", HELD_CLOCK + CAMERA, FLAGS)


with opened_on_graphics_process() as tab:
    check_resets(tab, "on the first screen")

with opened_on_graphics_process() as tab:
    tab.press_in(PLAY_BUTTON, SPACE)
    let_pass(tab, 30_000)
    tab.press_in(PLAY_BUTTON, SPACE)
    tab.press_in("tbody tr:nth-child(3 of :has(.cook)) .cook", SPACE)
    chosen = tab.evaluate("document.querySelector('[aria-pressed=true]').textContent")
    expect("Agnes is singled out of three", len(cooks(tab)) == 3 and chosen == "Agnes")
    check_resets(tab, "in a pause")
    tab.press_in(PLAY_BUTTON, SPACE)
    check_resets(tab, "while the music plays")
