import test_tabs { BrowserTab, css, open_tab, wait }

pub fn opened(address: Str = "/") -> BrowserTab {
  tab = open_tab(address)
  tab.set_frame_rate(4)
  tab
}

pub fn listening() -> BrowserTab {
  tab = opened()
  tab.click("Listen")
  tab
}

// Painting the window takes most of a test's time, so a long test paints a small one, seldom.
pub fn sparingly(tab: BrowserTab) -> BrowserTab {
  tab.resize(320, 640)
  tab.set_frame_rate(1)
  tab
}

// Holds the space bar for each weight in turn, at 250 grams a second.
pub fn pour(tab: BrowserTab, weights: [Int]) {
  for grams in weights {
    tab.key_down("space")
    wait(4ms * grams)
    tab.key_up("space")
    wait(1.5s)
  }
}

// What the bowl in the middle says.
pub fn weight(tab: BrowserTab) -> Text { tab.texts(css(".weight"))[0] }

// The lines of the recipe book.
pub fn rows(tab: BrowserTab) -> List<Text> { tab.texts(css("tbody tr:has(.handful)")) }

// A click with no key or pointer behind it, as some voice controls send.
pub fn bare_click(tab: BrowserTab, target: Str = "Hold to pour") { tab.fire_event(target, "click") }

pub fn row_of(name: Str) -> Text { css("tbody tr", showing: name) }

// The names in the rows that are marked.
pub fn chosen_rows(tab: BrowserTab) -> List<Text> { tab.texts(css("tbody [aria-pressed=true]")) }

// Lets time pass unseen, apart from its last second.
pub fn skip(tab: BrowserTab, time: Duration) {
  tab.hide()
  wait(time - 1s)
  tab.show()
  wait(1s)
}
