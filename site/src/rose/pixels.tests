// How the tests read the window back from the canvas's pixels.
import math { tau }
import test_tabs { BrowserTab, TestColor, css }
import ./rings

// The colors at these pitches, on a circle. The picture's edge has a radius of 500.
pub fn colors(tab: BrowserTab, radius: F64, pitches: [Int]) -> List<TestColor> {
  half = tab.bounding_box(css("#glass")).width / 2.0
  reach = half * radius / 500.0
  pitches.map(cents => {
    angle = tau * F64(cents) / 1200.0
    tab.color_at(css("#glass"), half + reach * angle.sin(), half - reach * angle.cos())
  })
}

// How many cents a distance along this circle spans.
fn cents_along(radius: F64, distance: F64) -> Int {
  (1200.0 * distance / (tau * radius)).ceil().to_int_clamped()
}

pub fn is_lit(color: TestColor) -> Bool { max(color.r, max(color.g, color.b)) > 140 }

fn is_white(color: TestColor) -> Bool { min(color.r, min(color.g, color.b)) > 230 }

pub fn is_gold(color: TestColor) -> Bool { (color.r, color.g, color.b) == (0xec, 0xc8, 0x73) }

pub fn tint(color: TestColor) -> Text {
  if color.r > max(color.g, color.b) { "red" } else if color.g > color.b { "green" } else { "blue" }
}

// Old glass is very dim, so this takes off the color of the night that dims it.
fn undimmed(color: TestColor) -> (F64, F64, F64) {
  (F64(color.r - 7), F64(color.g - 6), F64(color.b - 20))
}

pub fn vividness(color: TestColor) -> Int {
  (red, green, blue) = undimmed(color)
  (red.abs() + green.abs() + blue.abs()).to_int_clamped()
}

// How well a color matches a hue, which is in degrees.
fn likeness(color: TestColor, hue: Int) -> F64 {
  (red, green, blue) = undimmed(color)
  angle = tau * F64(hue) / 360.0
  red * angle.cos() + green * (angle - tau / 3.0).cos() + blue * (angle + tau / 3.0).cos()
}

// Whether the brightly lit glass starts and ends at these pitches. It looks every six cents.
pub fn is_lit_between(tab: BrowserTab, radius: F64, from: Int, to: Int) -> Bool {
  circle = colors(tab, radius, List.filled_by(200, i => 6 * i + 3))
  first = circle.find_where(is_lit) else return false
  last = circle.find_last_where(is_lit) else return false
  (6 * first + 3 - from).abs() <= 9 and (6 * last + 3 - to).abs() <= 9
}

// Whether a thin white line crosses the circle at this pitch.
pub fn is_note_at(tab: BrowserTab, radius: F64, cents: Int) -> Bool {
  beside = cents_along(radius, 3.0)
  across = colors(tab, radius, [cents - beside, cents, cents + beside])
  across.map(color => min(color.r, min(color.g, color.b)) > 220) == [false, true, false]
}

// Whether a white line runs round the window at this radius.
pub fn is_edged(tab: BrowserTab, radius: F64) -> Bool {
  colors(tab, radius, [50, 450, 850]).all(is_white)
}

// The glass just to one side of an edge. It looks in three places, since one may be an arch's lead.
fn glass_beside(tab: BrowserTab, radius: F64, edge: Int, side: Int) -> TestColor {
  pitches = [6.0, 8.0, 10.0].map(distance => edge + side * cents_along(radius, distance))
  colors(tab, radius, pitches).max_by(vividness) else panic("there are three colors")
}

// Each pane ends in lead at its note, where the next one's color starts. The cook is singing the
// note of handful `sung`, so her bright line covers that lead.
pub fn expect_ring(tab: BrowserTab, radius: F64, handfuls: [Int], sung: Int) {
  for count in 1..=7 {
    edge = handfuls[..count].sum()
    if count == sung {
      expect is_note_at(tab, radius, edge)
    } else {
      expect vividness(colors(tab, radius, [edge])[0]) < 10
    }

    (hue, next_hue) = (rings.hues[count - 1], rings.hues[count % 7])
    (before, after) = (glass_beside(tab, radius, edge, -1), glass_beside(tab, radius, edge, 1))
    expect likeness(before, hue) > likeness(before, next_hue)
    expect likeness(after, next_hue) > likeness(after, hue)
  }
}
