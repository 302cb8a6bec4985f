#!/usr/bin/env python3
"""Reads the weights that are carved in the frame. They're canvas text, which a page test can't read."""
import math
import sys

sys.dont_write_bytecode = True
from page import DOWN, UP, expect, opened, pour_the_largest_handful, tap, wait_for_drawing
from page import wait_until

# This keeps the words that have been drawn since a canvas was last cleared, where they are, and
# how large they are on the page.
READER = """{
  const pen = CanvasRenderingContext2D.prototype;
  const clearRect = pen.clearRect;
  pen.clearRect = function (...area) {
    this.canvas.carved = [];
    clearRect.apply(this, area);
  };
  pen.fillText = function (words, x, y) {
    const place = this.getTransform().transformPoint({ x, y });
    const middle = this.canvas.width / 2;
    this.canvas.carved.push([words, place.x - middle, middle - place.y]);
    const { a, b } = this.getTransform();
    const scale = Math.hypot(a, b) * this.canvas.getBoundingClientRect().width / this.canvas.width;
    this.canvas.typeSize = scale * parseFloat(this.font.match(/[\\d.]+px/));
  };
}"""


def is_carved(tab, handfuls):
    """Whether each of these weights is beside the middle of its own pane, and there are no others."""
    carved = tab.evaluate("document.querySelector('#glass').carved ?? []")
    if [words for words, _, _ in carved] != [f"{grams} g" for grams in handfuls]:
        return False
    pitches = [math.atan2(across, up) / math.tau * 1200 % 1200 for _, across, up in carved]
    middles = [sum(handfuls[:i]) + grams / 2 for i, grams in enumerate(handfuls)]
    return all(abs(pitch - middle) < 1 for pitch, middle in zip(pitches, middles))


def check_type_size(tab, height):
    size = {"width": 390, "height": height, "deviceScaleFactor": 3, "mobile": True}
    tab.call("Emulation.setDeviceMetricsOverride", **size)
    wait_for_drawing(tab)
    pixels = tab.evaluate("document.querySelector('#glass').typeSize")
    expect(f"at 390 by {height}, they're at least 11 px", 11 <= pixels < 12)


with opened("with a reader for its canvas", READER) as tab:
    agnes = [204, 112, 182, 204, 182, 134, 182]
    wait_until("Agnes's weights are carved", lambda: is_carved(tab, agnes))

    # The window shrinks with the page's height too.
    for height in [480, 664, 844]:
        check_type_size(tab, height)
    pour_the_largest_handful(tab)
    tab.press_in("#pour", DOWN)
    wait_until("a weight that you tune is carved afresh", lambda: is_carved(tab, [1019]))
    tab.press_in("#pour", UP)
    tap(tab, 6)
    wait_until("yours take their place", lambda: is_carved(tab, [1020, 30, 30, 30, 30, 30, 30]))
