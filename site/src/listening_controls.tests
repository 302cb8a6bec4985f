import test_tabs { BrowserTab, css, role, wait }
import ./helpers {
  bare_click, chosen_rows, listed, opened, playing, pour, press, row_of, rows, skip, sparingly,
  weight, words,
}

with test_tabs

fn line(tab: BrowserTab) -> Text { tab.texts(css(".singled-out"))[0] }

fn line_for(name: Str, cents: Str) -> Text {
  "{name}, singled out. Cents from the gold studs: {cents}"
}

fn is_original_on(tab: BrowserTab) -> Bool {
  tab.attribute(role(:switch, "Sing the original"), "aria-checked") == "true"
}

fn has_original_row(tab: BrowserTab) -> Bool {
  rows(tab).any(row => row.starts_with("The original"))
}

fn expect_nobody(tab: BrowserTab) {
  expect line(tab).starts_with("Nobody is singled out.") and not tab.is_visible("Hear everyone")
  expect chosen_rows(tab).is_empty()
}

test "a row singles out its cook, until Escape, the button or the same row ends it" {
  set_time_limit(120s)
  tab = sparingly(playing())
  skip(tab, 43s)
  expect_nobody(tab)
  for ending in ["escape", "button", "row"] {
    tab.click(row_of("Maud"))
    tab.click(row_of("Agnes"))
    expect line(tab) == line_for("Agnes", "0 0 0 0 0 0 0") and chosen_rows(tab) == ["Agnes"]
    match ending {
      "escape" => tab.press("escape")
      "button" => tab.click("Hear everyone")
      else => tab.click(row_of("Agnes"))
    }

    expect_nobody(tab)
  }
}

test "a cook who's chosen before Listen stays so, in a hidden tab too, until her life is over" {
  set_time_limit(120s)
  tab = sparingly(opened())
  tab.click("Agnes")
  wait(3s)
  expect tab.is_visible("Listen") and weight(tab) == "0 g"
  tab.click("Listen")
  skip(tab, 138s)
  expect chosen_rows(tab) == ["Agnes"]
  skip(tab, 4.5s)
  expect_nobody(tab)
  expect rows(tab).size == 10 and rows(tab)[0].starts_with("Alma")
}

test "the line measures a cook from the studs, once they've moved to your bowl" {
  set_time_limit(120s)
  tab = sparingly(opened())
  pour(tab, [100, 200, 100, 200, 100, 260, 10])
  wait(4s)
  tab.click("Agnes")
  expect line(tab) == line_for("Agnes", "+104 +16 +98 +102 +184 +58 0")
  tab.click("You")
  expect line(tab) == line_for("You", "0 0 0 0 0 0 0") and chosen_rows(tab) == ["You"]

  // A second bowl gives two rows one name.
  pour(tab, [50])
  expect rows(tab)[0].starts_with("You 50")
  expect tab.texts(css("tr:has([aria-pressed=true])")) == ["You 100 200 100 200 100 260 240 1200"]
}

test "after a click on a row, Space still pours, and your own row can't be chosen" {
  set_time_limit(120s)
  tab = sparingly(playing())
  skip(tab, 15s)
  tab.click(each("Agnes", row_of("Agnes")))
  wait(1s)
  pour(tab, [200])
  tab.click(row_of("You"))
  expect rows(tab)[0] == "You 200 · · · · · · 200" and chosen_rows(tab) == ["Agnes"]
  expect tab.attribute("You", "aria-disabled") == "true"
}

test "the keyboard chooses a cook without pouring, and its focus follows her down the book" {
  set_time_limit(120s)
  tab = sparingly(playing())
  skip(tab, 15s)
  tab.press_in("Ottilie", "space")
  expect chosen_rows(tab) == ["Ottilie"] and rows(tab).size == 2
  for _ in 0..3 {
    skip(tab, 42s)
    expect tab.is_focused("Ottilie")
  }

  tab.press("enter")
  expect_nobody(tab)
  tab.press("shift+tab")
  tab.press("enter")
  expect chosen_rows(tab) == ["Maud"]
  tab.press("escape")
  expect_nobody(tab)
  expect tab.is_focused("Maud")
}

test "bare clicks work them too, without starting the music, and a reload forgets both" {
  tab = sparingly(opened())
  bare_click(tab, "Agnes")
  bare_click(tab, "Sing the original")
  expect chosen_rows(tab) == ["Agnes"] and is_original_on(tab) and rows(tab).size == 2
  expect tab.is_visible("Listen") and tab.address() == "/" and tab.stored_keys(:local).is_empty()
  tab.reload()
  expect_nobody(tab)
  expect not is_original_on(tab) and rows(tab).size == 1
}

test "choosing moves neither the pour button nor the rows, even far down a phone's page" {
  set_time_limit(120s)
  tab = sparingly(playing())
  skip(tab, 130s)
  tab.click("Pause")
  (width, height) = each((320, 480), (390, 664), (820, 390), (1280, 800))
  tab.resize(width, height)
  tab.hover("Sing the original")
  button = tab.bounding_box("Hold to pour")
  tab.click("Sing the original")
  expect rows(tab).size == 11 and tab.bounding_box("Hold to pour") == button

  tab.hover(row_of("Agnes"))
  before = (tab.bounding_box("Hold to pour"), tab.bounding_box(row_of("Agnes")))
  tab.click(row_of("Agnes"))
  expect chosen_rows(tab) == ["Agnes"] and not tab.overflows_horizontally(css("html"))
  expect (tab.bounding_box("Hold to pour"), tab.bounding_box(row_of("Agnes"))) == before
}

test "the original has the last row and counts in the unison, but is no cook" {
  set_time_limit(120s)
  tab = sparingly(opened("/?recipe=100-200-100-200-100-260-240"))
  tab.click("Listen")
  skip(tab, 180s)
  tab.click("Sing the original")
  skip(tab, 4.5s)
  expect tab.name_of(css("#glass")) == "A stained-glass window of 11 rings"
  expect rows(tab)[10] == "The original 100 200 100 200 100 260 240 1200"
  tab.click(row_of("The original"))
  expect_nobody(tab)

  skip(tab, 9s)
  expect words(tab).contains("and 11 voices land on one pure note")
  expect not tab.is_visible("Your recipes") and tab.stored_keys(:local).is_empty()
  tab.press_in("Sing the original", "space")
  wait(2s)
  expect not is_original_on(tab) and not has_original_row(tab)
}

test "the original's row takes half a second to go while the music plays, and no time in a pause" {
  set_time_limit(120s)
  tab = opened()
  tab.click("Sing the original")
  tab.click("Listen")
  wait(2s)
  tab.click("Sing the original")
  wait(250ms)
  expect has_original_row(tab) and not is_original_on(tab)

  // That's the rest of the half second, and then a frame.
  wait(250ms + 250ms)
  expect not has_original_row(tab)

  tab.click("Sing the original")
  wait(1s)
  tab.click("Pause")
  expect has_original_row(tab)
  tab.click("Sing the original")
  expect not has_original_row(tab)
}

test "the original takes up your bowl in the next, and the bowl in the middle stays yours" {
  set_time_limit(120s)
  tab = sparingly(opened())
  tab.click("Sing the original")
  pour(tab, [100, 200, 100, 200, 100, 260])
  expect weight(tab) == "960 g"
  pour(tab, [10])
  expect rows(tab)[2] == "The original 204 112 182 204 182 134 182 1200"
  wait(4s)
  expect rows(tab)[3] == "The original 100 200 100 200 100 260 240 1200"
  expect tab.is_visible("Your recipes") and listed(tab) == ["100 200 100 200 100 260 240"]
}

test "in a large crowd, the focus stays with a cook who's scrolled out of sight, and the original's row is last" {
  set_time_limit(240s)
  tab = sparingly(opened())
  tab.click("Sing the original")
  for _ in 0..14 {
    tab.focus("Hold to pour")
    press(tab, "space", 7)
    skip(tab, 10s)
  }

  tab.press_in("Rosa", "enter")
  tab.scroll_by(css("main"), 0, -2000)
  skip(tab, 14s)
  expect tab.is_focused("Rosa") and chosen_rows(tab) == ["Rosa"]
  expect rows(tab).last()?.starts_with("The original") == true
}
