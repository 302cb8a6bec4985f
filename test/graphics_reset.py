#!/usr/bin/env python3
"""Has the browser reset its graphics, which wipes every canvas, and looks at the window again."""
import sys

sys.dont_write_bytecode = True
from page import PLAY_BUTTON, SPACE, cooks, expect, is_playing, let_pass, opened, script, wait_until

# With these, the canvases are drawn in Chromium's graphics process, even if there's no GPU.
FLAGS = [
    "--enable-gpu",
    "--use-gl=angle",
    "--use-angle=swiftshader",
    "--enable-unsafe-swiftshader",
    "--ignore-gpu-blocklist",
    "--enable-gpu-rasterization",
]

# Reading a canvas itself would move it out of that process, so this reads a small copy.
CAMERA = """
window.restored = 0;
addEventListener("contextrestored", () => restored++, true);
window.photograph = () => ["#glow", "#glass"].flatMap(selector => {
  const pen = new OffscreenCanvas(60, 60).getContext("2d", { willReadFrequently: true });
  pen.imageSmoothingQuality = "high";
  pen.drawImage(document.querySelector(selector), 0, 0, 60, 60);
  return Array.from(pen.getImageData(0, 0, 60, 60).data);
});
"""


def photograph(tab):
    for _ in range(3):
        tab.evaluate("new Promise(requestAnimationFrame)")
    return tab.evaluate("photograph()")


def expect_picture(tab, description, before):
    difference = max(abs(now - then) for now, then in zip(photograph(tab), before))
    expect(f"{description}, and differs by {difference}", any(before) and difference == 0)


def check_reset(tab, description):
    before = photograph(tab)
    tab.evaluate("restored = 0")
    tab.call_browser("Browser.crashGpuProcess")
    wait_until("the graphics come back", lambda: tab.evaluate("restored") == 3)
    expect_picture(tab, description, before)
    expect("the music hasn't started", not is_playing(tab))


with opened("on a graphics process", script("held_clock.js") + CAMERA, FLAGS) as tab:
    check_reset(tab, "the first screen's window returns")

    tab.press_in(PLAY_BUTTON, SPACE)
    let_pass(tab, 30_000)
    tab.press_in(PLAY_BUTTON, SPACE)
    tab.press_in("tbody tr:last-child .cook", SPACE)
    chosen = tab.evaluate("document.querySelector('[aria-pressed=true]').textContent")
    expect("Agnes is singled out of three", len(cooks(tab)) == 3 and chosen == "Agnes")
    check_reset(tab, "the paused window returns")
