#!/usr/bin/env python3
"""Reads the weights that are carved in the frame. They're canvas text, which a page test can't read."""
import math
import sys

sys.dont_write_bytecode = True
from page import opened, pour_the_largest_handful, tap, wait_until

# This keeps the words that have been drawn since a canvas was last cleared, and where they are.
READER = """{
  const pen = CanvasRenderingContext2D.prototype;
  const clearRect = pen.clearRect;
  pen.clearRect = function (...area) {
    this.canvas.carved = [];
    clearRect.apply(this, area);
  };
  pen.fillText = function (words, x, y) {
    const place = this.getTransform().transformPoint({ x, y });
    const middle = this.canvas.width / 2;
    this.canvas.carved.push([words, place.x - middle, middle - place.y]);
  };
}"""


def is_carved(tab, handfuls):
    """Whether each of these weights is beside the middle of its own pane, and there are no others."""
    carved = tab.evaluate("document.querySelector('#glass').carved ?? []")
    if [words for words, _, _ in carved] != [f"{grams} g" for grams in handfuls]:
        return False
    pitches = [math.atan2(across, up) / math.tau * 1200 % 1200 for _, across, up in carved]
    middles = [sum(handfuls[:i]) + grams / 2 for i, grams in enumerate(handfuls)]
    return all(abs(pitch - middle) < 1 for pitch, middle in zip(pitches, middles))


with opened("with a reader for its canvas", READER) as tab:
    agnes = [204, 112, 182, 204, 182, 134, 182]
    wait_until("Agnes's weights are carved", lambda: is_carved(tab, agnes))
    pour_the_largest_handful(tab)
    tap(tab, 6)
    wait_until("yours take their place", lambda: is_carved(tab, [1020, 30, 30, 30, 30, 30, 30]))
