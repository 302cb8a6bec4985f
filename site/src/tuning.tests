import test_tabs { BrowserTab, css, open_blank_tab, wait }
import ./helpers { bare_click, listed, opened, pour, press, rows, skip, sparingly, weight, words }

with test_tabs

// The first screen, just as a handful of 200 g has landed.
fn poured() -> BrowserTab {
  tab = sparingly(opened())
  tab.key_down("space")
  wait(800ms)
  tab.key_up("space")
  tab
}

test "Up adds a gram at once, and brings you to Agnes's note" {
  tab = poured()
  press(tab, "up", 4)
  expect rows(tab)[0] == "You 204 · · · · · · 204" and weight(tab) == "204 g"
  wait(2s)
  expect tab.texts(css(".sounding")) == ["204", "204"] and weight(tab) == "204 g"
}

test "Shift makes it ten, and only the handful that you poured last changes" {
  tab = poured()
  pour(tab, [100])
  tab.press("shift+up")
  press(tab, "up", 3)
  tab.press("down")
  expect rows(tab)[0] == "You 200 112 · · · · · 312" and weight(tab) == "312 g"
  tab.press("shift+down")
  expect rows(tab) == ["You 200 102 · · · · · 302", "Agnes 204 112 182 204 182 134 182 1200"]
}

test "an arrow that's held repeats, and one with Ctrl, Alt or Meta is left alone" {
  tab = poured()
  tab.key_down("down")
  for _ in 0..5 { tab.key_repeat("down") }
  tab.key_up("down")
  for key in ["ctrl+up", "alt+up", "meta+up"] { tab.press(key) }
  expect weight(tab) == "194 g"
}

test "the weights that you tuned go into your link and your list, and onto the studs" {
  set_time_limit(120s)
  tab = sparingly(opened())
  for (grams, more) in [(200, 4), (110, 2), (180, 2), (200, 4), (180, 2), (130, 4)] {
    pour(tab, [grams])
    press(tab, "up", more)
  }

  // The seventh can't be tuned.
  tab.press("space")
  tab.press(each("up", "down"))
  expect rows(tab)[0] == "You 204 112 182 204 182 134 182 1200"
  expect listed(tab) == ["204 112 182 204 182 134 182"]
  tab.click("Copy a link to your recipe")
  expect tab.copied()?.ends_with("/?recipe=204-112-182-204-182-134-182") == true

  wait(6s)
  expect rows(tab)[0].starts_with("Maud")
  tab.click("Agnes")
  expect tab.texts(css(".drift")) == ["0 0 0 0 0 0 0"]
}

test "a change starts your eight seconds afresh, but the old hand's handfuls can't be tuned" {
  set_time_limit(120s)
  tab = poured()
  wait(7s)
  tab.press("down")
  wait(7s)
  expect rows(tab)[0] == "You 199 · · · · · · 199"
  expect not tab.has_text(css(".caption"), "An old hand")

  wait(2s)
  tab.press("up")
  expect rows(tab)[0] == "You 199 166 · · · · · 365"
  expect words(tab).contains("An old hand")
  wait(8s)
  expect rows(tab)[0] == "You 199 166 167 167 167 167 167 1200"
}

test "tuning starts neither the music nor a turn, and does nothing while your flour falls" {
  set_time_limit(120s)
  tab = sparingly(opened())
  tab.press("up")
  tab.click("A gram more")
  wait(3s)
  expect tab.is_visible("Listen") and weight(tab) == "0 g" and rows(tab).size == 1

  tab.click("Listen")
  skip(tab, 15s)
  tab.press("up")
  tab.click("A gram more")
  expect tab.texts(css("button.cook")) == ["Ottilie", "Agnes"]

  tab.key_down("space")
  wait(400ms)
  tab.press("up")
  wait(400ms)
  tab.key_up("space")
  expect rows(tab)[0] == "You 200 · · · · · · 200"
}

test "tuning works in a pause, and doesn't end it" {
  tab = poured()
  tab.click("Pause")
  press(tab, "down", 2)
  wait(10s)
  expect rows(tab)[0] == "You 198 · · · · · · 198" and tab.is_visible("Listen")
  tab.click("Listen")
  wait(2s)
  expect weight(tab) == "198 g"
}

test "on the volume slider, the arrows set the volume and Space still pours" {
  tab = poured()
  tab.press_in("Volume", "down")
  expect tab.value("Volume") == "79" and weight(tab) == "200 g"
  tab.press("shift+up")
  pour(tab, [100])
  expect tab.value("Volume") == "80" and rows(tab)[0] == "You 200 100 · · · · · 300"
}

test "you can tune from the row of a cook whom you've singled out" {
  tab = poured()
  tab.press_in("Agnes", "enter")
  tab.press("up")
  expect weight(tab) == "201 g" and tab.is_focused("Agnes")
}

test "on a phone, taps tune without moving the pour button, and Space still pours" {
  set_time_limit(120s)
  tab = open_blank_tab()
  tab.add_touch_screen()
  tab.visit("/")
  tab.set_frame_rate(2)
  (width, height) = each((390, 664), (320, 640), (820, 390))
  tab.resize(width, height)
  pour_button = tab.bounding_box("Hold to pour")
  pour(tab, [200])
  for label in ["A gram more", "A gram more", "A gram more", "A gram less"] {
    box = tab.bounding_box(label)
    expect box.x + box.width <= F64(width) and box.y + box.height <= F64(height)
    tab.tap(label)
    expect tab.bounding_box("Hold to pour") == pour_button
  }

  pour(tab, [100])
  expect rows(tab)[0] == "You 202 100 · · · · · 302"
  expect tab.bounding_box("Hold to pour") == pour_button
  expect not tab.overflows_horizontally(css("html"))
}

test "the buttons take a mouse, a bare click or the keyboard, which keeps its place" {
  tab = poured()
  tab.click("A gram less")
  pour(tab, [100])
  bare_click(tab, "A gram less")
  tab.press_in("A gram more", "space")
  for key in ["enter", "space", "up"] { tab.press(key) }
  expect rows(tab)[0] == "You 199 103 · · · · · 302" and tab.is_focused("A gram more")
}

test "Space pours after a click on a button, and presses one that you've tabbed to" {
  tab = poured()
  tab.click("A gram more")
  pour(tab, [100])
  expect rows(tab)[0] == "You 201 100 · · · · · 301"
  for key in ["tab", "space"] { tab.press(key) }
  expect rows(tab)[0] == "You 201 99 · · · · · 300" and tab.is_focused("A gram less")
}

fn dimmed(tab: BrowserTab) -> List<Bool> {
  ["A gram less", "A gram more"].map(label => tab.attribute(label, "aria-disabled") == "true")
}

test "a button is dimmed when it would do nothing" {
  set_time_limit(120s)
  tab = sparingly(opened())
  expect dimmed(tab) == [true, true]
  tab.press("space")
  expect dimmed(tab) == [true, false]
  tab.click("A gram more")
  expect dimmed(tab) == [false, false]
  tab.key_down("space")
  expect dimmed(tab) == [true, true]
  wait(5s)
  expect dimmed(tab) == [false, true] and weight(tab) == "1050 g"
}

test "the instructions for tuning don't move the pour button" {
  set_time_limit(120s)
  tab = sparingly(opened())
  tab.resize(each(320, 390, 1280), 700)
  pour_button = tab.bounding_box("Hold to pour")
  for _ in 0..6 {
    tab.press("space")
    expect words(tab).contains("tune")
    expect tab.bounding_box("Hold to pour") == pour_button
  }
}
