import test_tabs { BrowserTab, css, wait }
import ./helpers { bare_click, chosen_rows, listening, opened, pour, row_of, rows, skip, sparingly }

with test_tabs

fn line(tab: BrowserTab) -> Text { tab.texts(css(".singled-out"))[0] }

fn line_for(name: Str, cents: Str) -> Text {
  "{name}, singled out. Cents from the gold studs: {cents}"
}

fn expect_nobody(tab: BrowserTab) {
  expect line(tab).starts_with("Nobody is singled out.") and not tab.is_visible("Hear everyone")
  expect chosen_rows(tab).is_empty()
}

test "a row singles out its cook, until Escape, the button or the same row ends it" {
  set_time_limit(120s)
  tab = sparingly(listening())
  skip(tab, 43s)
  expect_nobody(tab)
  for ending in ["escape", "button", "row"] {
    tab.click(row_of("Maud"))
    tab.click(row_of("Agnes"))
    expect line(tab) == line_for("Agnes", "0 0 0 0 0 0 0") and chosen_rows(tab) == ["Agnes"]
    match ending {
      "escape" => tab.press("escape")
      "button" => tab.click("Hear everyone")
      else => tab.click(row_of("Agnes"))
    }

    expect_nobody(tab)
  }
}

test "a cook who's chosen before Listen stays so, in a hidden tab too, until her life is over" {
  set_time_limit(120s)
  tab = sparingly(opened())
  tab.click("Agnes")
  wait(3s)
  expect tab.is_visible("Listen") and tab.texts(css(".weight")) == ["0 g"]
  tab.click("Listen")
  skip(tab, 138s)
  expect chosen_rows(tab) == ["Agnes"]
  skip(tab, 4.5s)
  expect_nobody(tab)
  expect rows(tab).size == 10 and rows(tab)[0].starts_with("Alma")
}

test "the line measures a cook from the studs, once they've moved to your bowl" {
  set_time_limit(120s)
  tab = sparingly(opened())
  pour(tab, [100, 200, 100, 200, 100, 260, 10])
  wait(4s)
  tab.click("Agnes")
  expect line(tab) == line_for("Agnes", "+104 +16 +98 +102 +184 +58 0")
  tab.click("You")
  expect line(tab) == line_for("You", "0 0 0 0 0 0 0") and chosen_rows(tab) == ["You"]

  // A second bowl gives two rows one name.
  pour(tab, [50])
  expect rows(tab)[0].starts_with("You 50")
  expect tab.texts(css("tr:has([aria-pressed=true])")) == ["You 100 200 100 200 100 260 240 1200"]
}

test "after a click on a row, Space still pours, and your own row can't be chosen" {
  set_time_limit(120s)
  tab = sparingly(listening())
  skip(tab, 15s)
  tab.click(each("Agnes", row_of("Agnes")))
  wait(1s)
  pour(tab, [200])
  tab.click(row_of("You"))
  expect rows(tab)[0] == "You 200 · · · · · · 200" and chosen_rows(tab) == ["Agnes"]
  expect tab.attribute("You", "aria-disabled") == "true"
}

test "the keyboard chooses a cook without pouring, and its focus follows her down the book" {
  set_time_limit(120s)
  tab = sparingly(listening())
  skip(tab, 15s)
  tab.press_in("Ottilie", "space")
  expect chosen_rows(tab) == ["Ottilie"] and rows(tab).size == 2
  for _ in 0..3 {
    skip(tab, 42s)
    expect tab.is_focused("Ottilie")
  }

  tab.press("enter")
  expect_nobody(tab)
  tab.press("shift+tab")
  tab.press("enter")
  expect chosen_rows(tab) == ["Maud"]
  tab.press("escape")
  expect_nobody(tab)
  expect tab.is_focused("Maud")
}

test "a bare click chooses a cook too, and a reload forgets her" {
  tab = sparingly(opened())
  bare_click(tab, "Agnes")
  expect chosen_rows(tab) == ["Agnes"] and tab.address() == "/"
  tab.reload()
  expect_nobody(tab)
}

test "choosing moves neither the pour button nor the rows, even far down a phone's page" {
  set_time_limit(120s)
  tab = sparingly(listening())
  skip(tab, 130s)
  tab.click("Pause")
  (width, height) = each((320, 480), (390, 664), (820, 390), (1280, 800))
  tab.resize(width, height)
  tab.hover(row_of("Agnes"))
  before = (tab.bounding_box("Hold to pour"), tab.bounding_box(row_of("Agnes")))
  tab.click(row_of("Agnes"))
  expect chosen_rows(tab) == ["Agnes"] and not tab.overflows_horizontally(css("html"))
  expect (tab.bounding_box("Hold to pour"), tab.bounding_box(row_of("Agnes"))) == before
}
