import math { tau }
import test_tabs { BrowserTab, TestColor, css, wait }
import ./helpers { listening }

with test_tabs

// The color of the window at a pitch, and at a radius where the picture's edge is 500.
fn glass_at(tab: BrowserTab, cents: Int, radius: F64) -> TestColor {
  half = tab.bounding_box(css("#glass")).width / 2.0
  angle = tau * F64(cents) / 1200.0
  reach = half * radius / 500.0
  tab.color_at(css("#glass"), half + reach * angle.sin(), half - reach * angle.cos())
}

fn is_lit(color: TestColor) -> Bool { max(color.r, max(color.g, color.b)) > 140 }

// The lowest and highest pitches at which the glass is brightly lit, to the nearest six cents.
fn lit_span(tab: BrowserTab, radius: F64) -> (Int, Int) {
  lit = List.filled_by(200, i => 6 * i + 3).filter(cents => is_lit(glass_at(tab, cents, radius)))
  (lit.first() else -100, lit.last() else -100)
}

fn spans(span: (Int, Int), from: Int, to: Int) -> Bool {
  (span.0 - from).abs() <= 9 and (span.1 - to).abs() <= 9
}

test "the pane that's lit runs from the last note to this one" {
  tab = listening()
  wait(4s)
  expect spans(lit_span(tab, 320.0), 204, 316)
  wait(4.5s)
  expect spans(lit_span(tab, 320.0), 702, 884)
}

test "the window grows a ring for each cook, but not while it's paused" {
  tab = listening()
  wait(13s)
  tab.click("Pause")
  wait(20s)
  tab.click("Listen")
  wait(500ms)
  expect tab.name_of(css("#glass")) == "A stained-glass window of 1 ring"
  wait(1s)
  expect tab.name_of(css("#glass")) == "A stained-glass window of 2 rings"
}
