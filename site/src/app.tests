import test_tabs { BrowserTab, css, wait }
import ./helpers { opened, playing, pour, press, rows, title, weight, words }

with test_tabs

test "the caption follows the recipe from Agnes to her granddaughter" {
  set_time_limit(120s)
  tab = playing()
  expect title(tab) == "Agnes never owned a scale"
  wait(12s)
  expect words(tab) == "Agnes makes up the missing 182 grams, and the bowl is full."
  wait(3s)
  expect title(tab) == "Ottilie, Agnes’s granddaughter"
}

test "you pour a bowl, and your granddaughter inherits it" {
  set_time_limit(120s)
  tab = playing()
  pour(tab, [100, 200])
  expect title(tab) == "Your handful 3 of 7"
  pour(tab, [100, 200, 100, 250])
  expect words(tab).starts_with("Press once more.")
  pour(tab, [10])
  expect words(tab) == "You make up the missing 250 grams, and 2 voices land on one pure note."
  expect weight(tab) == "1200 g"
  wait(3s)
  expect title(tab) == "Maud, your granddaughter"
}

test "holding during the unison makes you next" {
  set_time_limit(120s)
  tab = playing()
  wait(12s)
  tab.key_down("space")
  expect title(tab) == "You’re next"
  wait(2.4s)
  tab.key_up("space")
  expect title(tab) == "Your handful 2 of 7" and weight(tab) == "100 g"
}

test "your granddaughter sings next if the key is still down from your seventh handful" {
  set_time_limit(120s)
  tab = playing()
  pour(tab, [100, 200, 100, 200, 100, 250])
  tab.key_down("space")
  wait(2s)
  tab.key_repeat("space")
  expect title(tab) == "The last handful, by feel"
  wait(2.5s)
  tab.key_repeat("space")
  wait(250ms)
  expect title(tab) == "Maud, your granddaughter"
  tab.key_up("space")
  expect title(tab) == "Maud, your granddaughter"
}

test "a bowl that you walk away from is finished for you" {
  set_time_limit(120s)
  tab = playing()
  pour(tab, [300])
  wait(7s)
  expect words(tab).starts_with("An old hand")
  wait(8s)
  expect words(tab) == "You make up the missing 150 grams, and 2 voices land on one pure note."
}

fn is_announced(tab: BrowserTab) -> Bool {
  match tab.attribute(css(".caption"), "aria-live") {
    some("polite") => true
    some("off") => false
    else => panic("the caption is either polite or off")
  }
}

test "seven quick taps wait for the others, and only your turn's captions are announced" {
  set_time_limit(120s)
  tab = opened()
  expect not is_announced(tab)
  press(tab, "space", 7)
  expect rows(tab)[0] == "You 30 30 30 30 30 30 1020 1200"
  expect title(tab) == "Your last handful is ready" and is_announced(tab)
  expect words(tab) == "It will fall when the others have caught up."
  wait(12s)
  expect title(tab) == "Maud, your granddaughter" and not is_announced(tab)
}

test "a friend who opens your link hears the recipe called her friend's" {
  set_time_limit(120s)
  tab = opened("/?recipe=100-200-100-200-100-260-240")
  tab.click("Listen")
  wait(15s)
  expect title(tab) == "Ottilie, your friend’s granddaughter"
  expect words(tab).contains("swears that this is your friend’s recipe")
}

test "the page fits a phone, with the window and the button on screen together" {
  tab = opened()
  (width, height) = each((320, 640), (820, 390))
  tab.resize(width, height)
  button = tab.bounding_box("Hold to pour")
  expect button.x + button.width <= F64(width) and button.y + button.height <= F64(height)
  expect tab.bounding_box(css("#glass")).width > 300.0
}

test "the button stays under your finger as the caption changes" {
  set_time_limit(120s)
  tab = playing()
  tab.resize(each(320, 1280), 700)
  top = tab.bounding_box("Hold to pour").y
  for _ in 0..3 {
    wait(5.5s)
    expect tab.bounding_box("Hold to pour").y == top
  }
}

test "nothing that a person does at random breaks the page" {
  set_time_limit(180s)
  opened().run_random_steps(40)
}
