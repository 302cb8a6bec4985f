import test_tabs { BrowserTab, css, open_tab, role, wait }
import ./helpers { opened, playing, pour, press, rows, sparingly }

with test_tabs

test "the link to your recipe starts a friend's family with it" {
  set_time_limit(120s)
  tab = playing()
  expect not tab.is_visible("Copy a link to your recipe")
  pour(tab, [100, 200, 100, 200, 100, 260, 10])
  wait(3s)
  tab.resize(320, 640)
  button = tab.bounding_box("Copy a link to your recipe")
  expect button.x + button.width <= 320.0
  tab.click("Copy a link to your recipe")
  expect tab.is_visible("Link copied")

  address = "/?recipe=100-200-100-200-100-260-240"
  expect tab.copied()?.ends_with(address) == true
  friend = open_tab(address, browser: "friend")
  expect rows(friend) == ["A friend 100 200 100 200 100 260 240 1200"]
  expect friend.texts(css("h2")) == ["A friend poured this for you"]
  expect friend.count(role(:alert)) == 0
}

test "the button says that it has copied the link, and then offers it again" {
  set_time_limit(120s)
  tab = opened()
  press(tab, "space", 7)
  tab.click("Copy a link to your recipe")
  wait(2s)
  expect tab.texts(css(".share")) == ["Link copied"]
  wait(2s)
  expect tab.texts(css(".share")) == ["Copy a link to your recipe"]
}

test "the link is to your new bowl as soon as it's full, even if you pause there" {
  set_time_limit(120s)
  tab = playing()
  pour(tab, [100, 200, 100, 200, 100, 260, 10])
  wait(3s)
  pour(tab, [50, 60, 70, 80, 90, 100, 10])
  tab.click("Pause")
  tab.click("Copy a link to your recipe")
  expect tab.copied()?.ends_with("?recipe=50-60-70-80-90-100-750") == true
}

fn expect_link(tab: BrowserTab, recipe: Str) {
  tab.set_clipboard("")
  tab.click(css(".share"))
  expect tab.copied()?.ends_with("/?recipe={recipe}") == true
}

test "the button still copies your bowl once your ring has gone" {
  set_time_limit(120s)
  tab = sparingly(playing())
  pour(tab, [100, 200, 100, 200, 100, 260, 10])
  wait(3m)
  expect rows(tab).size == 10 and not rows(tab).any(row => row.starts_with("You"))
  expect_link(tab, "100-200-100-200-100-260-240")
}

test "the button never goes, and copies your last full bowl at every stage of the round" {
  set_time_limit(240s)
  tab = sparingly(playing())
  pour(tab, [100, 200, 100, 200, 100, 260, 10])
  always(
    () => tab.is_visible(css(".share")),
    () => {
      // This meets each part of a bowl, playing and paused, until long after your voice has faded.
      for _ in 0..14 {
        wait(15s)
        expect_link(tab, "100-200-100-200-100-260-240")
        tab.click("Pause")
        expect_link(tab, "100-200-100-200-100-260-240")
        tab.click("Listen")
      }

      tab.hide()
      wait(14s * 10 + 4s)
      tab.show()
      for grams in [50, 60, 70, 80, 90, 100] {
        pour(tab, [grams])
        expect_link(tab, "100-200-100-200-100-260-240")
      }

      // The last handful is poured for you.
      wait(7s)
      for _ in 0..4 {
        expect_link(tab, "50-60-70-80-90-100-750")
        wait(2s)
      }
    },
  )
}

test "a broken link says so, and falls back on Agnes" {
  tab = opened("/?recipe=100-200-100")
  expect tab.has_text(role(:alert), "doesn’t add up")
  expect rows(tab) == ["Agnes 204 112 182 204 182 134 182 1200"]
}

test "a broken link's notice goes at Listen, and doesn't come back in a pause" {
  tab = opened("/?recipe=100-200-100")
  expect tab.has_text(role(:alert), "doesn’t add up")
  tab.click("Listen")
  expect tab.count(role(:alert), showing: "doesn’t add up") == 0
  tab.click("Pause")
  expect tab.count(role(:alert), showing: "doesn’t add up") == 0
}
