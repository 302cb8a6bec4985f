import test_tabs { css, role, wait }
import ./helpers { listed, opened, pour, press, rows, words }
import ./saved_recipes { careful, opened_with, stray }

with test_tabs

test "choosing a recipe starts afresh with it, by mouse or keyboard, and leaves the list as it was" {
  set_time_limit(120s)
  tab = opened_with("30-195-195-195-195-195-195\n100-200-100-200-100-260-240")
  tab.click("Listen")
  wait(15s)
  way = each("mouse", "enter", "space")
  if way == "mouse" {
    tab.click(careful)
  } else {
    // Tab stops at the switch, at the table, at each of its two cooks, and then at each recipe.
    tab.focus("Volume")
    press(tab, "tab", 6)
    tab.press(way)
  }

  wait(2s)
  expect tab.is_visible("Listen") and tab.is_visible(role(:img, "A stained-glass window of 1 ring"))
  expect rows(tab) == ["You {careful} 1200"] and listed(tab) == [stray, careful]
  tab.click("Copy a link to your recipe")
  expect tab.copied()?.ends_with("/?recipe=100-200-100-200-100-260-240") == true

  // It's the same if the page already has that address.
  tab.click("Listen")
  wait(15s)
  expect tab.is_visible("Ottilie, your granddaughter")
  tab.click(careful)
  wait(2s)
  expect tab.is_visible("Listen") and rows(tab) == ["You {careful} 1200"]
}

test "the list fits the screen, and never moves the pour button" {
  set_time_limit(120s)
  tab = opened()
  (width, height) = each((320, 640), (820, 390), (820, 1180), (1280, 700), (1920, 1080))
  tab.resize(width, height)
  button = tab.bounding_box("Hold to pour")
  var saved = ""
  for grams in 1011..=1020 {
    saved += "{grams}-30-30-30-30-30-{1050 - grams}\n"
    tab.store(:local, "recipes", saved)
    expect tab.bounding_box("Hold to pour") == button
  }

  expect listed(tab).size == 10
  for row in tab.bounding_boxes(css("ol button")) {
    expect row.x >= 0.0 and row.x + row.width <= F64(width) and row.height >= 24.0
  }

  expect not tab.overflows_horizontally(css("ol"))
}

test "a link to a recipe in your list begins with you, and the captions call it yours" {
  set_time_limit(120s)
  saved = "30-195-195-195-195-195-195\n100-200-100-200-100-260-240"
  tab = opened_with(saved, "/?recipe=100-200-100-200-100-260-240")
  expect rows(tab) == ["You {careful} 1200"] and tab.is_visible("You poured this once before")
  tab.click("Listen")
  wait(12s)
  expect tab.is_visible("You make up the missing 240 grams, and the bowl is full.")
  wait(3s)
  expect tab.is_visible("Ottilie, your granddaughter")
  expect words(tab).contains("swears that this is your recipe")
  expect listed(tab) == [stray, careful]

  // Filling it again is what moves it.
  pour(tab, [100, 200, 100, 200, 100, 260, 10])
  expect listed(tab) == [careful, stray]
}

test "a link to a recipe that's a gram from yours is a friend's" {
  tab = opened_with("100-200-100-200-100-260-240", "/?recipe=100-200-100-200-100-261-239")
  expect rows(tab) == ["A friend 100 200 100 200 100 261 239 1200"]
  expect not tab.is_visible("Copy a link to your recipe") and listed(tab) == [careful]
}
