import test_tabs { BrowserTab, css, wait }
import ../helpers { chosen_rows, opened, playing, pour, press, rows, skip, sparingly }
import ./pixels {
  colors, expect_ring, is_edged, is_gold, is_lit, is_lit_between, is_note_at, tint, vividness,
}

with test_tabs

// At twice the usual sharpness, even the finest line covers whole pixels.
fn playing_sharply() -> BrowserTab {
  tab = playing()
  tab.resize(1280, 800, pixel_ratio: 2.0)
  tab
}

// Lets time pass unseen, and then pauses the page to show that exact moment.
fn look_after(tab: BrowserTab, time: Duration) {
  if tab.is_visible("Listen") { tab.click("Listen") }
  tab.hide()
  wait(time)
  tab.show()
  tab.click("Pause")
  wait(500ms)
}

// Taps the window at this radius, a little after three o'clock.
fn tap_at(tab: BrowserTab, radius: F64) {
  half = tab.bounding_box(css("#glass")).width / 2.0
  reach = half * radius / 500.0
  tab.finger_down(css("#glass"), half + 0.8 * reach, half + 0.6 * reach)
  tab.finger_up()
  wait(1s)
}

// The middle of each of ten rings, youngest first, this many seconds into a bowl.
fn middles_of_ten_rings(seconds: F64) -> List<F64> {
  shares = List.filled_by(10, place => (1.0 - (seconds + 14.0 * F64(place)) / 140.0).pow(0.8))
  scale = (436.0 - 104.0) / shares.sum()
  List.filled_by(10, place => 436.0 - scale * (shares[..place].sum() + shares[place] / 2.0))
}

fn weights_in(row: Str) -> List<Int> { row.words().list().filter_map(word => word.to_int()) }

test "the pane that's lit runs from the last note to this one" {
  set_time_limit(120s)
  tab = playing()
  wait(4s)
  expect is_lit_between(tab, 215.0, 204, 316)
  wait(4.5s)
  expect is_lit_between(tab, 215.0, 702, 884)
}

test "your ring shows your own handfuls, outside your grandmother's" {
  set_time_limit(120s)
  tab = playing()
  pour(tab, [400, 300])
  expect is_lit_between(tab, 330.0, 400, 700)
  expect colors(tab, 330.0, [17, 383, 417, 683]).map(tint) == ["blue", "blue", "red", "red"]
  expect is_lit_between(tab, 170.0, 204, 316)
  expect colors(tab, 170.0, [187, 223, 297, 331]).map(tint) == ["blue", "red", "red", "green"]
}

test "the bright line is at the pitch that she's singing, as she slides and as she holds it" {
  set_time_limit(120s)
  tab = playing_sharply()
  for (time, cents) in [(1s, 0), (606ms, 102), (894ms, 204), (6s, 884), (2s, 1109)] {
    look_after(tab, time)
    expect is_note_at(tab, 130.0, cents) and is_note_at(tab, 310.0, cents)
  }
}

test "a pane is lit only as far as her voice has climbed" {
  set_time_limit(120s)
  tab = playing()
  look_after(tab, 1606ms)
  expect is_lit_between(tab, 215.0, 0, 102)
}

test "your bright line is at your own note, and Agnes's at hers" {
  set_time_limit(120s)
  tab = playing_sharply()
  pour(tab, [400, 300])
  expect is_note_at(tab, 330.0, 700) and not is_note_at(tab, 330.0, 316)
  expect is_note_at(tab, 170.0, 316) and not is_note_at(tab, 170.0, 700)
}

test "your pane and your bright line follow your tuning, even in a pause" {
  set_time_limit(120s)
  tab = playing_sharply()
  pour(tab, [200])
  if each(true, false) { tab.click("Pause") }
  wait(500ms)
  press(tab, "up", 4)
  wait(250ms)
  expect is_note_at(tab, 330.0, 204) and not is_note_at(tab, 330.0, 200)
  press(tab, "shift+down", 5)
  wait(250ms)
  expect is_lit_between(tab, 330.0, 0, 154) and is_lit_between(tab, 170.0, 0, 204)
}

test "in a full window, each ring's pane is brightest while it sounds" {
  set_time_limit(240s)
  tab = playing_sharply()

  // These are before the second handful, on its note, and on the next one.
  var brightness = List<List<Int>>()
  for (time, seconds) in [(142.5s, 2.5), (1.5s, 4.0), (1.5s, 5.5)] {
    look_after(tab, time)
    (book, middles) = (rows(tab), middles_of_ten_rings(seconds))
    brightness.push(List.filled_by(10, place => {
      handfuls = weights_in(book[place])
      across = List.filled_by(9, i => handfuls[0] + handfuls[1] * (i + 1) / 10)
      colors(tab, middles[place], across).sum(vividness)
    }))
  }

  [ahead, sounding, passed] = brightness else panic("it looked three times")
  for place in 0..10 {
    expect sounding[place] > 3 * max(ahead[place], passed[place]) / 2
  }
}

test "a full window shows each cook's own panes and note, before and after its oldest leaves" {
  set_time_limit(240s)
  tab = playing_sharply()

  // The first two windows have rings of the same sizes, so a stale picture would seem to fit.
  for (time, oldest, seconds, sung) in [
    (128.5s, "Agnes", 2.5, 1),
    (14s, "Ottilie", 2.5, 1),
    (15.5s, "Maud", 4.0, 2),
  ] {
    look_after(tab, time)
    book = rows(tab)
    expect book.size == 10 and book[9].starts_with(oldest)
    for place, radius in middles_of_ten_rings(seconds) {
      expect_ring(tab, radius, weights_in(book[place]), sung)
    }
  }
}

test "every pane is lit in the unison" {
  set_time_limit(120s)
  tab = playing()
  wait(1s)
  panes = [85, 260, 392, 583, 778, 934, 1094]
  expect not colors(tab, 260.0, panes).any(is_lit)
  wait(11s)
  expect colors(tab, 260.0, panes).all(is_lit)
}

test "the studs are at the notes of the recipe that's being handed down" {
  set_time_limit(120s)
  tab = opened("/?recipe=100-300-50-150-200-300-100")
  expect colors(tab, 387.0, [100, 400, 450, 600, 800, 1100, 1200]).all(is_lit)
  expect not colors(tab, 387.0, [50, 150, 200, 300, 702]).any(is_lit)

  // They stay there once its author has gone, and the window has grown to its full size.
  tab.click("Listen")
  tab.hide()
  wait(145s)
  tab.show()
  wait(500ms)
  expect colors(tab, 482.0, [100, 400, 450, 600, 800, 1100, 1200]).all(is_lit)
}

test "the window grows a ring for each cook, but not while it's paused" {
  set_time_limit(120s)
  tab = playing()
  wait(13s)
  tab.click("Pause")
  wait(20s)
  tab.click("Listen")
  wait(500ms)
  expect tab.name_of(css("#glass")) == "A stained-glass window of 1 ring"
  wait(1s)
  expect tab.name_of(css("#glass")) == "A stained-glass window of 2 rings"
}

test "a tap on a ring singles out its cook and marks it, and one on the bowl or the rim doesn't" {
  set_time_limit(120s)
  tab = sparingly(playing())
  look_after(tab, 44.5s)
  tab.resize(390, 800, pixel_ratio: 3.0)
  button = tab.bounding_box("Hold to pour")

  // These are the edges of the four rings, whose cooks are 2.5, 16.5, 30.5 and 44.5 seconds old.
  shares = [2.5, 16.5, 30.5, 44.5].map(age => (1.0 - age / 140.0).pow(0.8))
  edges = List.filled_by(5, i => 104.0 + 332.0 * shares[i..].sum() / (0.9 * shares.sum() + 0.5))
  maud = (edges[1] + edges[2]) / 2.0
  for radius in [maud, 50.0, edges[0] + 25.0] {
    tap_at(tab, radius)
    expect chosen_rows(tab) == ["Maud"]
    expect edges.map(edge => is_edged(tab, edge)) == [false, true, true, false, false]
  }

  expect tab.is_visible("Listen") and tab.bounding_box("Hold to pour") == button
  tap_at(tab, 110.0)
  expect chosen_rows(tab) == ["Agnes"]
  expect edges.map(edge => is_edged(tab, edge)) == [false, false, false, true, true]
  if each(true, false) { tap_at(tab, edges[3] - 6.0) } else { tab.tap("Hear everyone") }
  wait(1s)
  expect chosen_rows(tab).is_empty() and not edges.any(edge => is_edged(tab, edge))
}

test "after a click on a ring, Space still pours, and your own ring can't be chosen" {
  set_time_limit(120s)
  tab = sparingly(playing())
  skip(tab, 15s)
  tab.focus("Pause")
  tap_at(tab, 150.0)
  pour(tab, [200])
  tap_at(tab, 390.0)
  expect rows(tab)[0] == "You 200 · · · · · · 200" and chosen_rows(tab) == ["Agnes"]
}

test "the original has the innermost ring, edged in gold, whose panes move with the studs" {
  set_time_limit(240s)
  tab = opened()
  tab.resize(1280, 800, pixel_ratio: 2.0)
  tab.click("Sing the original")
  wait(1s)

  // It shares the first screen's window with Agnes, and can't be chosen.
  edge = 104.0 + 332.0 / 2.3
  expect colors(tab, edge, [50, 450, 850]).all(is_gold)
  tap_at(tab, 170.0)
  expect chosen_rows(tab).is_empty() and tab.is_visible("Listen")

  pour(tab, [100, 200, 100, 200, 100, 260])
  expect_ring(tab, 160.0, [204, 112, 182, 204, 182, 134, 182], 6)
  pour(tab, [10])
  look_after(tab, 4700ms)
  expect_ring(tab, 150.0, [100, 200, 100, 200, 100, 260, 240], 1)
  expect is_lit_between(tab, 150.0, 0, 100)

  // The cooks have the whole window again.
  tab.click("Sing the original")
  wait(1s)
  expect_ring(tab, 150.0, [204, 112, 182, 204, 182, 134, 182], 1)
}
