// These tests read the window back from the canvas's pixels.
import math { tau }
import test_tabs { BrowserTab, TestColor, css, wait }
import ../helpers { listening, opened, pour }

with test_tabs

// The colors at these pitches, on a circle. The picture's edge has a radius of 500.
fn colors(tab: BrowserTab, radius: F64, pitches: [Int]) -> List<TestColor> {
  half = tab.bounding_box(css("#glass")).width / 2.0
  reach = half * radius / 500.0
  pitches.map(cents => {
    angle = tau * F64(cents) / 1200.0
    tab.color_at(css("#glass"), half + reach * angle.sin(), half - reach * angle.cos())
  })
}

fn is_lit(color: TestColor) -> Bool { max(color.r, max(color.g, color.b)) > 140 }

// Whether the brightly lit glass starts and ends at these pitches. It looks every six cents.
fn is_lit_between(tab: BrowserTab, radius: F64, from: Int, to: Int) -> Bool {
  circle = colors(tab, radius, List.filled_by(200, i => 6 * i + 3))
  first = circle.find_where(is_lit) else return false
  last = circle.find_last_where(is_lit) else return false
  (6 * first + 3 - from).abs() <= 9 and (6 * last + 3 - to).abs() <= 9
}

fn tint(color: TestColor) -> Text {
  if color.r > max(color.g, color.b) { "red" } else if color.g > color.b { "green" } else { "blue" }
}

test "the pane that's lit runs from the last note to this one" {
  set_time_limit(120s)
  tab = listening()
  wait(4s)
  expect is_lit_between(tab, 215.0, 204, 316)
  wait(4.5s)
  expect is_lit_between(tab, 215.0, 702, 884)
}

test "your ring shows your own handfuls, outside your grandmother's" {
  set_time_limit(120s)
  tab = listening()
  pour(tab, [400, 300])
  expect is_lit_between(tab, 330.0, 400, 700)
  expect colors(tab, 330.0, [17, 383, 417, 683]).map(tint) == ["blue", "blue", "red", "red"]
  expect is_lit_between(tab, 170.0, 204, 316)
  expect colors(tab, 170.0, [187, 223, 297, 331]).map(tint) == ["blue", "red", "red", "green"]
}

test "every pane is lit in the unison" {
  set_time_limit(120s)
  tab = listening()
  wait(1s)
  panes = [85, 260, 392, 583, 778, 934, 1094]
  expect not colors(tab, 260.0, panes).any(is_lit)
  wait(11s)
  expect colors(tab, 260.0, panes).all(is_lit)
}

test "the studs are at the notes of the recipe that's being handed down" {
  set_time_limit(120s)
  tab = opened("/?recipe=100-300-50-150-200-300-100")
  expect colors(tab, 387.0, [100, 400, 450, 600, 800, 1100, 1200]).all(is_lit)
  expect not colors(tab, 387.0, [50, 150, 200, 300, 702]).any(is_lit)

  // They stay there once its author has gone, and the window has grown to its full size.
  tab.click("Listen")
  tab.hide()
  wait(145s)
  tab.show()
  wait(500ms)
  expect colors(tab, 482.0, [100, 400, 450, 600, 800, 1100, 1200]).all(is_lit)
}

test "the window grows a ring for each cook, but not while it's paused" {
  set_time_limit(120s)
  tab = listening()
  wait(13s)
  tab.click("Pause")
  wait(20s)
  tab.click("Listen")
  wait(500ms)
  expect tab.name_of(css("#glass")) == "A stained-glass window of 1 ring"
  wait(1s)
  expect tab.name_of(css("#glass")) == "A stained-glass window of 2 rings"
}
