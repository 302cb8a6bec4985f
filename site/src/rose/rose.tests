// These tests read the window back from the canvas's pixels.
import math { tau }
import test_tabs { BrowserTab, TestColor, css, wait }
import ../helpers { chosen_rows, opened, playing, pour, press, rows, skip, sparingly }

with test_tabs

// The colors at these pitches, on a circle. The picture's edge has a radius of 500.
fn colors(tab: BrowserTab, radius: F64, pitches: [Int]) -> List<TestColor> {
  half = tab.bounding_box(css("#glass")).width / 2.0
  reach = half * radius / 500.0
  pitches.map(cents => {
    angle = tau * F64(cents) / 1200.0
    tab.color_at(css("#glass"), half + reach * angle.sin(), half - reach * angle.cos())
  })
}

fn is_lit(color: TestColor) -> Bool { max(color.r, max(color.g, color.b)) > 140 }

// Whether the brightly lit glass starts and ends at these pitches. It looks every six cents.
fn is_lit_between(tab: BrowserTab, radius: F64, from: Int, to: Int) -> Bool {
  circle = colors(tab, radius, List.filled_by(200, i => 6 * i + 3))
  first = circle.find_where(is_lit) else return false
  last = circle.find_last_where(is_lit) else return false
  (6 * first + 3 - from).abs() <= 9 and (6 * last + 3 - to).abs() <= 9
}

fn tint(color: TestColor) -> Text {
  if color.r > max(color.g, color.b) { "red" } else if color.g > color.b { "green" } else { "blue" }
}

test "the pane that's lit runs from the last note to this one" {
  set_time_limit(120s)
  tab = playing()
  wait(4s)
  expect is_lit_between(tab, 215.0, 204, 316)
  wait(4.5s)
  expect is_lit_between(tab, 215.0, 702, 884)
}

test "your ring shows your own handfuls, outside your grandmother's" {
  set_time_limit(120s)
  tab = playing()
  pour(tab, [400, 300])
  expect is_lit_between(tab, 330.0, 400, 700)
  expect colors(tab, 330.0, [17, 383, 417, 683]).map(tint) == ["blue", "blue", "red", "red"]
  expect is_lit_between(tab, 170.0, 204, 316)
  expect colors(tab, 170.0, [187, 223, 297, 331]).map(tint) == ["blue", "red", "red", "green"]
}

// At twice the usual sharpness, even the finest line covers whole pixels.
fn playing_sharply() -> BrowserTab {
  tab = playing()
  tab.resize(1280, 800, pixel_ratio: 2.0)
  tab
}

// Lets time pass unseen, and then pauses the page to show that exact moment.
fn look_after(tab: BrowserTab, time: Duration) {
  if tab.is_visible("Listen") { tab.click("Listen") }
  tab.hide()
  wait(time)
  tab.show()
  tab.click("Pause")
  wait(500ms)
}

// How many cents a distance along this circle spans.
fn cents_along(radius: F64, distance: F64) -> Int {
  (1200.0 * distance / (tau * radius)).ceil().to_int_clamped()
}

// Whether a thin white line crosses the circle at this pitch.
fn is_note_at(tab: BrowserTab, radius: F64, cents: Int) -> Bool {
  beside = cents_along(radius, 3.0)
  across = colors(tab, radius, [cents - beside, cents, cents + beside])
  across.map(color => min(color.r, min(color.g, color.b)) > 220) == [false, true, false]
}

test "the bright line is at the pitch that she's singing, as she slides and as she holds it" {
  set_time_limit(120s)
  tab = playing_sharply()
  for (time, cents) in [(1s, 0), (606ms, 102), (894ms, 204), (6s, 884), (2s, 1109)] {
    look_after(tab, time)
    expect is_note_at(tab, 130.0, cents) and is_note_at(tab, 310.0, cents)
  }
}

test "a pane is lit only as far as her voice has climbed" {
  set_time_limit(120s)
  tab = playing()
  look_after(tab, 1606ms)
  expect is_lit_between(tab, 215.0, 0, 102)
}

test "your bright line is at your own note, and Agnes's at hers" {
  set_time_limit(120s)
  tab = playing_sharply()
  pour(tab, [400, 300])
  expect is_note_at(tab, 330.0, 700) and not is_note_at(tab, 330.0, 316)
  expect is_note_at(tab, 170.0, 316) and not is_note_at(tab, 170.0, 700)
}

test "your pane and your bright line follow your tuning, even in a pause" {
  set_time_limit(120s)
  tab = playing_sharply()
  pour(tab, [200])
  if each(true, false) { tab.click("Pause") }
  wait(500ms)
  press(tab, "up", 4)
  wait(250ms)
  expect is_note_at(tab, 330.0, 204) and not is_note_at(tab, 330.0, 200)
  press(tab, "shift+down", 5)
  wait(250ms)
  expect is_lit_between(tab, 330.0, 0, 154) and is_lit_between(tab, 170.0, 0, 204)
}

// The middle of each of ten rings, youngest first, this many seconds into a bowl.
fn middles_of_ten_rings(seconds: F64) -> List<F64> {
  shares = List.filled_by(10, place => (1.0 - (seconds + 14.0 * F64(place)) / 140.0).pow(0.8))
  scale = (436.0 - 104.0) / shares.sum()
  List.filled_by(10, place => 436.0 - scale * (shares[..place].sum() + shares[place] / 2.0))
}

fn weights_in(row: Str) -> List<Int> { row.words().list().filter_map(word => word.to_int()) }

// Old glass is very dim, so this takes off the color of the night that dims it.
fn undimmed(color: TestColor) -> (F64, F64, F64) {
  (F64(color.r - 7), F64(color.g - 6), F64(color.b - 20))
}

fn vividness(color: TestColor) -> Int {
  (red, green, blue) = undimmed(color)
  (red.abs() + green.abs() + blue.abs()).to_int_clamped()
}

// How well a color matches a hue, which is in degrees.
fn likeness(color: TestColor, hue: Int) -> F64 {
  (red, green, blue) = undimmed(color)
  angle = tau * F64(hue) / 360.0
  red * angle.cos() + green * (angle - tau / 3.0).cos() + blue * (angle + tau / 3.0).cos()
}

// The glass just to one side of an edge. It looks in three places, since one may be an arch's lead.
fn glass_beside(tab: BrowserTab, radius: F64, edge: Int, side: Int) -> TestColor {
  pitches = [6.0, 8.0, 10.0].map(distance => edge + side * cents_along(radius, distance))
  colors(tab, radius, pitches).max_by(vividness) else panic("there are three colors")
}

// Each pane ends in lead at its note, where the next one's color starts. The cook is singing the
// note of handful `sung`, so her bright line covers that lead.
fn expect_ring(tab: BrowserTab, radius: F64, handfuls: [Int], sung: Int) {
  for count in 1..=7 {
    edge = handfuls[..count].sum()
    if count == sung {
      expect is_note_at(tab, radius, edge)
    } else {
      expect vividness(colors(tab, radius, [edge])[0]) < 10
    }

    (hue, next_hue) = (rings.hues[count - 1], rings.hues[count % 7])
    (before, after) = (glass_beside(tab, radius, edge, -1), glass_beside(tab, radius, edge, 1))
    expect likeness(before, hue) > likeness(before, next_hue)
    expect likeness(after, next_hue) > likeness(after, hue)
  }
}

test "in a full window, each ring's pane is brightest while it sounds" {
  set_time_limit(240s)
  tab = playing_sharply()

  // These are before the second handful, on its note, and on the next one.
  var brightness = List<List<Int>>()
  for (time, seconds) in [(142.5s, 2.5), (1.5s, 4.0), (1.5s, 5.5)] {
    look_after(tab, time)
    (book, middles) = (rows(tab), middles_of_ten_rings(seconds))
    brightness.push(List.filled_by(10, place => {
      handfuls = weights_in(book[place])
      across = List.filled_by(9, i => handfuls[0] + handfuls[1] * (i + 1) / 10)
      colors(tab, middles[place], across).sum(vividness)
    }))
  }

  [ahead, sounding, passed] = brightness else panic("it looked three times")
  for place in 0..10 {
    expect sounding[place] > 3 * max(ahead[place], passed[place]) / 2
  }
}

test "a full window shows each cook's own panes and note, before and after its oldest leaves" {
  set_time_limit(240s)
  tab = playing_sharply()

  // The first two windows have rings of the same sizes, so a stale picture would seem to fit.
  for (time, oldest, seconds, sung) in [
    (128.5s, "Agnes", 2.5, 1),
    (14s, "Ottilie", 2.5, 1),
    (15.5s, "Maud", 4.0, 2),
  ] {
    look_after(tab, time)
    book = rows(tab)
    expect book.size == 10 and book[9].starts_with(oldest)
    for place, radius in middles_of_ten_rings(seconds) {
      expect_ring(tab, radius, weights_in(book[place]), sung)
    }
  }
}

test "every pane is lit in the unison" {
  set_time_limit(120s)
  tab = playing()
  wait(1s)
  panes = [85, 260, 392, 583, 778, 934, 1094]
  expect not colors(tab, 260.0, panes).any(is_lit)
  wait(11s)
  expect colors(tab, 260.0, panes).all(is_lit)
}

test "the studs are at the notes of the recipe that's being handed down" {
  set_time_limit(120s)
  tab = opened("/?recipe=100-300-50-150-200-300-100")
  expect colors(tab, 387.0, [100, 400, 450, 600, 800, 1100, 1200]).all(is_lit)
  expect not colors(tab, 387.0, [50, 150, 200, 300, 702]).any(is_lit)

  // They stay there once its author has gone, and the window has grown to its full size.
  tab.click("Listen")
  tab.hide()
  wait(145s)
  tab.show()
  wait(500ms)
  expect colors(tab, 482.0, [100, 400, 450, 600, 800, 1100, 1200]).all(is_lit)
}

test "the window grows a ring for each cook, but not while it's paused" {
  set_time_limit(120s)
  tab = playing()
  wait(13s)
  tab.click("Pause")
  wait(20s)
  tab.click("Listen")
  wait(500ms)
  expect tab.name_of(css("#glass")) == "A stained-glass window of 1 ring"
  wait(1s)
  expect tab.name_of(css("#glass")) == "A stained-glass window of 2 rings"
}

// Taps the window at this radius, a little after three o'clock.
fn tap_at(tab: BrowserTab, radius: F64) {
  half = tab.bounding_box(css("#glass")).width / 2.0
  reach = half * radius / 500.0
  tab.finger_down(css("#glass"), half + 0.8 * reach, half + 0.6 * reach)
  tab.finger_up()
  wait(1s)
}

fn is_white(color: TestColor) -> Bool { min(color.r, min(color.g, color.b)) > 230 }

// Whether a white line runs round the window at this radius.
fn is_edged(tab: BrowserTab, radius: F64) -> Bool {
  colors(tab, radius, [50, 450, 850]).all(is_white)
}

test "a tap on a ring singles out its cook and marks it, and one on the bowl or the rim doesn't" {
  set_time_limit(120s)
  tab = sparingly(playing())
  look_after(tab, 44.5s)
  tab.resize(390, 800, pixel_ratio: 3.0)
  button = tab.bounding_box("Hold to pour")

  // These are the edges of the four rings, whose cooks are 2.5, 16.5, 30.5 and 44.5 seconds old.
  shares = [2.5, 16.5, 30.5, 44.5].map(age => (1.0 - age / 140.0).pow(0.8))
  edges = List.filled_by(5, i => 104.0 + 332.0 * shares[i..].sum() / (0.9 * shares.sum() + 0.5))
  maud = (edges[1] + edges[2]) / 2.0
  for radius in [maud, 50.0, edges[0] + 25.0] {
    tap_at(tab, radius)
    expect chosen_rows(tab) == ["Maud"]
    expect edges.map(edge => is_edged(tab, edge)) == [false, true, true, false, false]
  }

  expect tab.is_visible("Listen") and tab.bounding_box("Hold to pour") == button
  tap_at(tab, 110.0)
  expect chosen_rows(tab) == ["Agnes"]
  expect edges.map(edge => is_edged(tab, edge)) == [false, false, false, true, true]
  if each(true, false) { tap_at(tab, edges[3] - 6.0) } else { tab.tap("Hear everyone") }
  wait(1s)
  expect chosen_rows(tab).is_empty() and not edges.any(edge => is_edged(tab, edge))
}

test "after a click on a ring, Space still pours, and your own ring can't be chosen" {
  set_time_limit(120s)
  tab = sparingly(playing())
  skip(tab, 15s)
  tab.focus("Pause")
  tap_at(tab, 150.0)
  pour(tab, [200])
  tap_at(tab, 390.0)
  expect rows(tab)[0] == "You 200 · · · · · · 200" and chosen_rows(tab) == ["Agnes"]
}

fn is_gold(color: TestColor) -> Bool { (color.r, color.g, color.b) == (0xec, 0xc8, 0x73) }

test "the original has the innermost ring, edged in gold, whose panes move with the studs" {
  set_time_limit(240s)
  tab = opened()
  tab.resize(1280, 800, pixel_ratio: 2.0)
  tab.click("Sing the original")
  wait(1s)

  // It shares the first screen's window with Agnes, and can't be chosen.
  edge = 104.0 + 332.0 / 2.3
  expect colors(tab, edge, [50, 450, 850]).all(is_gold)
  tap_at(tab, 170.0)
  expect chosen_rows(tab).is_empty() and tab.is_visible("Listen")

  pour(tab, [100, 200, 100, 200, 100, 260])
  expect_ring(tab, 160.0, [204, 112, 182, 204, 182, 134, 182], 6)
  pour(tab, [10])
  look_after(tab, 4700ms)
  expect_ring(tab, 150.0, [100, 200, 100, 200, 100, 260, 240], 1)
  expect is_lit_between(tab, 150.0, 0, 100)

  // The cooks have the whole window again.
  tab.click("Sing the original")
  wait(1s)
  expect_ring(tab, 150.0, [204, 112, 182, 204, 182, 134, 182], 1)
}
