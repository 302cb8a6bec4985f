// What goes into "Your recipes", and what the browser keeps of it.
import random
import test_tabs { BrowserTab, open_blank_tab, role, wait }
import ./helpers { listed, opened, playing, pour, press, rows, skip, sparingly }

with test_tabs

pub const careful = "100 200 100 200 100 260 240"
pub const stray = "30 195 195 195 195 195 195"
const agnes = "Agnes 204 112 182 204 182 134 182 1200"

pub fn opened_with(saved: Str, address: Str = "/") -> BrowserTab {
  tab = open_blank_tab()
  tab.store(:local, "recipes", saved)
  tab.visit(address)
  sparingly(tab)
}

// One handful of this weight, and then six taps.
fn fill(tab: BrowserTab, grams: Int) {
  pour(tab, [grams])
  press(tab, "space", 6)
}

fn filled(grams: Int) -> Text { "{grams} 30 30 30 30 30 {1050 - grams}" }

fn has_notice(tab: BrowserTab) -> Bool { tab.count(role(:status), showing: "wouldn’t save") > 0 }

// The bowls come in the order that they were filled.
fn newest_ten(bowls: [Int]) -> List<Text> { bowls.reversed()[..min(bowls.size, 10)].map(filled) }

fn as_stored(bowls: [Int]) -> Text { newest_ten(bowls).join("\n").replace(" ", "-") }

test "a bowl is listed as soon as it's full, even if it's finished for you, and outlasts a reload" {
  set_time_limit(120s)
  tab = sparingly(playing())
  pour(tab, [100, 200, 100, 200, 100, 260])
  expect not tab.is_visible("Your recipes")
  tab.key_down("space")
  expect tab.is_visible("Your recipes") and listed(tab) == [careful]
  tab.key_up("space")

  wait(5s)
  tab.press("space")
  wait(25s)
  expect listed(tab) == [stray, careful]

  pour(tab, [50, 60])
  expect rows(tab)[0] == "You 50 60 · · · · · 110"
  tab.reload()
  expect rows(tab) == [agnes] and listed(tab) == [stray, careful]
}

test "the list has the last ten of eleven bowls, and one that's filled again moves to the top" {
  set_time_limit(240s)
  tab = sparingly(playing())
  for grams in 101..=111 {
    fill(tab, grams)
    wait(10s)
  }

  expect listed(tab) == [111, 110, 109, 108, 107, 106, 105, 104, 103, 102].map(filled)
  fill(tab, 105)
  expect listed(tab) == [105, 111, 110, 109, 108, 107, 106, 104, 103, 102].map(filled)
}

test "a bowl that's finished for you in a hidden tab is saved there" {
  set_time_limit(120s)
  tab = sparingly(playing())
  tab.press("space")
  tab.hide()
  wait(25s)
  expect tab.stored(:local, "recipes") == "30-195-195-195-195-195-195"
}

test "nobody else's bowl is listed" {
  set_time_limit(120s)
  tab = sparingly(opened(each("/", "/?recipe=100-200-100-200-100-260-240")))
  tab.click("Listen")
  wait(30s)
  expect rows(tab).size == 3 and not tab.is_visible("Your recipes")
  expect tab.stored(:local, "recipes") is none
}

test "tabs share the list, and a bowl that's filled again in one moves above the other's" {
  set_time_limit(120s)
  (first, second) = (sparingly(playing()), sparingly(playing()))
  fill(first, 101)
  fill(second, 102)
  wait(10s)
  expect listed(first) == [filled(102), filled(101)] and listed(second) == listed(first)
  fill(first, 101)
  wait(1s)
  expect listed(first) == [filled(101), filled(102)] and listed(second) == listed(first)
}

test "bowls that three tabs fill at the same moment are all kept" {
  set_time_limit(120s)
  tabs = [sparingly(opened()), sparingly(opened()), sparingly(opened())]
  for place, tab in tabs {
    pour(tab, [101 + place])
    press(tab, "space", 5)
  }

  for tab in tabs { tab.press("space") }
  wait(1s)
  for tab in tabs { expect listed(tab).sorted() == [101, 102, 103].map(filled) }
}

test "a bowl is saved again if another tab writes over it at that moment" {
  set_time_limit(120s)
  tab = sparingly(playing())
  fill(tab, 101)
  tab.store(:local, "recipes", "100-200-100-200-100-260-240")
  wait(1s)
  tab.reload()
  expect listed(tab) == [filled(101), careful]
}

test "a tab that missed another's bowl doesn't write over it" {
  set_time_limit(120s)
  tab = sparingly(playing())
  tab.store(:local, "recipes", "100-200-100-200-100-260-240", is_heard: false)
  fill(tab, 101)
  expect listed(tab) == [filled(101), careful]
}

test "damage to what's saved is left out, and the next bowl is kept" {
  set_time_limit(120s)
  (saved, whole) = each(
    ("\{\"flour\": [ and salt", 0),
    ("100-200-100-200-100-260-239\n30-195-195-195-195-195-195", 1),
  )
  sound = List.filled(whole, "{stray}")
  tab = opened_with(saved)
  expect rows(tab) == [agnes] and listed(tab) == sound and tab.count(role(:alert)) == 0
  fill(tab, 101)
  tab.reload()
  expect listed(tab) == [filled(101)] + sound
}

test "with saving refused, you can still pour a bowl and copy its link" {
  set_time_limit(120s)
  tab = sparingly(playing())
  tab.set_storage_full(true)
  fill(tab, 101)
  wait(1s)
  expect tab.has_text(role(:status), "wouldn’t save")
  tab.click("Copy a link to your recipe")
  expect tab.copied()?.ends_with("?recipe=101-30-30-30-30-30-949") == true
}

test "once there's room, a bowl is saved with the one that couldn't be, and with another tab's" {
  set_time_limit(120s)
  (first, second) = (sparingly(opened()), sparingly(opened()))
  for tab in [first, second] { tab.set_storage_full(true) }
  fill(first, 31)
  wait(1s)
  expect listed(first) == [filled(31)] and has_notice(first)

  for tab in [first, second] { tab.set_storage_full(false) }
  fill(second, 32)
  wait(10s)
  fill(first, 33)
  wait(1s)
  for tab in [first, second] {
    expect listed(tab) == [33, 32, 31].map(filled) and not has_notice(tab)
    tab.reload()
    expect listed(tab) == [33, 32, 31].map(filled)
  }
}

test "two tabs that both couldn't save each save their own later, and keep the other's" {
  set_time_limit(120s)
  tabs = [sparingly(opened()), sparingly(opened())]
  for tab in tabs { tab.set_storage_full(true) }
  for place, tab in tabs { fill(tab, 101 + place) }
  wait(10s)
  for tab in tabs { tab.set_storage_full(false) }
  for place, tab in tabs { fill(tab, 103 + place) }
  wait(1s)
  for tab in tabs {
    expect listed(tab) == [104, 103, 101, 102].map(filled) and not has_notice(tab)
  }
}

test "a late bowl is saved again too, if another tab writes over it at that moment" {
  set_time_limit(120s)
  tab = sparingly(opened())
  tab.set_storage_full(true)
  fill(tab, 101)
  skip(tab, 10s)
  tab.set_storage_full(false)
  fill(tab, 102)
  tab.store(:local, "recipes", "100-200-100-200-100-260-240")
  wait(1s)
  tab.reload()
  expect listed(tab) == [filled(102), careful, filled(101)]
}

test "whenever there's room, what's saved is the newest ten that this tab and another have filled" {
  set_time_limit(240s)
  var rng = random.new(each(0..3))
  var bowls: List<Int> = [41, 42, 43, 44, 45, 46], stored = copy bowls
  tab = opened_with(as_stored(stored))
  for grams in 101..=112 {
    bowls.push(grams)
    if rng.below(2) == 0 {
      stored.push(grams)
      tab.store(:local, "recipes", as_stored(stored), is_heard: rng.below(2) == 0)
      continue
    }

    has_room = rng.below(2) == 0
    tab.set_storage_full(not has_room)
    fill(tab, grams)
    skip(tab, 10s)
    tab.set_storage_full(false)
    if has_room { stored = copy bowls }
    expect tab.stored(:local, "recipes") == as_stored(stored)
    expect listed(tab) == newest_ten(bowls) and has_notice(tab) == not has_room
  }
}
