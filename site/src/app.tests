import math { tau }
import test_tabs { BrowserTab, TestColor, css, wait }
import ./helpers { listening, opened, pour }

with test_tabs

// The color of the window at a pitch, and at a radius where the picture's edge is 500.
fn glass_at(tab: BrowserTab, width: F64, cents: Int, radius: F64) -> TestColor {
  half = width / 2.0
  angle = tau * F64(cents) / 1200.0
  reach = half * radius / 500.0
  tab.color_at(css("#glass"), half + reach * angle.sin(), half - reach * angle.cos())
}

fn is_lit(color: TestColor) -> Bool { max(color.r, max(color.g, color.b)) > 140 }

// The lowest and highest pitches at which the glass is brightly lit, to the nearest six cents.
fn lit_span(tab: BrowserTab, radius: F64) -> (Int, Int) {
  width = tab.bounding_box(css("#glass")).width
  lit = List
    .filled_by(200, i => 6 * i + 3)
    .filter(cents => is_lit(glass_at(tab, width, cents, radius)))
  (lit.first() else -100, lit.last() else -100)
}

fn spans(span: (Int, Int), from: Int, to: Int) -> Bool {
  (span.0 - from).abs() <= 9 and (span.1 - to).abs() <= 9
}

test "the pane that's lit runs from the last note to this one" {
  set_time_limit(120s)
  tab = listening()
  wait(4s)
  expect spans(lit_span(tab, 215.0), 204, 316)
  wait(4.5s)
  expect spans(lit_span(tab, 215.0), 702, 884)
}

test "the window grows a ring for each cook, but not while it's paused" {
  tab = listening()
  wait(13s)
  tab.click("Pause")
  wait(20s)
  tab.click("Listen")
  wait(500ms)
  expect tab.name_of(css("#glass")) == "A stained-glass window of 1 ring"
  wait(1s)
  expect tab.name_of(css("#glass")) == "A stained-glass window of 2 rings"
}

fn title(tab: BrowserTab) -> Text { tab.texts(css(".caption h2"))[0] }

fn words(tab: BrowserTab) -> Text { tab.texts(css(".caption p"))[0] }

test "the caption follows the recipe from Agnes to her granddaughter" {
  tab = listening()
  expect title(tab) == "Agnes never owned a scale"
  wait(12s)
  expect words(tab) == "Agnes makes up the missing 182 grams, and the bowl is full."
  wait(3s)
  expect title(tab) == "Ottilie, Agnes’s granddaughter"
}

test "you pour a bowl, and your granddaughter inherits it" {
  tab = listening()
  pour(tab, [100, 200])
  expect title(tab) == "Your handful 3 of 7"
  pour(tab, [100, 200, 100, 250])
  expect words(tab).starts_with("Press once more.")
  pour(tab, [10])
  expect words(tab) == "You make up the missing 250 grams, and 2 voices land on one pure note."
  expect tab.texts(css(".weight")) == ["1200 g"]
  wait(3s)
  expect title(tab) == "Maud, your granddaughter"
}

test "holding during the unison makes you next" {
  tab = listening()
  wait(12s)
  tab.key_down("space")
  expect title(tab) == "You’re next"
  wait(2.4s)
  tab.key_up("space")
  expect title(tab) == "Your handful 2 of 7" and tab.texts(css(".weight")) == ["100 g"]
}

test "a bowl that you walk away from is finished for you" {
  tab = listening()
  pour(tab, [300])
  wait(7s)
  expect words(tab).starts_with("An old hand")
  wait(8s)
  expect words(tab) == "You make up the missing 150 grams, and 2 voices land on one pure note."
}

test "the page fits a phone, with the window and the button on screen together" {
  tab = opened()
  (width, height) = each((320, 640), (820, 390))
  tab.resize(width, height)
  button = tab.bounding_box("Hold to pour")
  expect button.x + button.width <= F64(width) and button.y + button.height <= F64(height)
  expect tab.bounding_box(css("#glass")).width > 300.0
}

test "the button stays under your finger as the caption changes" {
  set_time_limit(120s)
  tab = listening()
  tab.resize(each(320, 1280), 700)
  top = tab.bounding_box("Hold to pour").y
  for _ in 0..3 {
    wait(5.5s)
    expect tab.bounding_box("Hold to pour").y == top
  }
}

test "nothing that a person does at random breaks the page" {
  set_time_limit(180s)
  opened().run_random_steps(40)
}
