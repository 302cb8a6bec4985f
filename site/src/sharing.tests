import test_tabs { css, role, wait }
import ./helpers { listening, opened, pour, rows }

with test_tabs

test "the link to your recipe starts a friend's family with it" {
  set_time_limit(120s)
  tab = listening()
  expect not tab.is_visible("Copy a link to your recipe")
  pour(tab, [100, 200, 100, 200, 100, 260, 10])
  wait(3s)
  tab.resize(320, 640)
  button = tab.bounding_box("Copy a link to your recipe")
  expect button.x + button.width <= 320.0
  tab.click("Copy a link to your recipe")
  expect tab.is_visible("Link copied")

  address = "/?recipe=100-200-100-200-100-260-240"
  expect tab.copied()?.ends_with(address) == true
  tab.visit(address)
  expect rows(tab) == ["A friend 100 200 100 200 100 260 240 1200"]
  expect tab.texts(css("h2")) == ["A friend poured this for you"] and tab.count(role(:alert)) == 0
}

test "the link is to your new bowl as soon as it's full, even if you pause there" {
  set_time_limit(120s)
  tab = listening()
  pour(tab, [100, 200, 100, 200, 100, 260, 10])
  wait(3s)
  pour(tab, [50, 60, 70, 80, 90, 100, 10])
  tab.click("Pause")
  tab.click("Copy a link to your recipe")
  expect tab.copied()?.ends_with("?recipe=50-60-70-80-90-100-750") == true
}

test "a broken link says so, and falls back on Agnes" {
  tab = opened("/?recipe=100-200-100")
  expect tab.has_text(role(:alert), "doesn’t add up")
  expect rows(tab) == ["Agnes 204 112 182 204 182 134 182 1200"]
}
