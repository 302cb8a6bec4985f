// What the page tests share: ways to open the page, to work it, and to read it back.
import test_tabs { BrowserTab, css, open_tab, wait }

pub fn opened(address: Str = "/") -> BrowserTab {
  tab = open_tab(address)
  tab.set_frame_rate(4)
  tab
}

// The page, just after a click on Listen.
pub fn playing() -> BrowserTab {
  tab = opened()
  tab.click("Listen")
  tab
}

// Painting the window takes most of a test's time, so a long test paints a small one, seldom.
pub fn sparingly(tab: BrowserTab) -> BrowserTab {
  tab.resize(320, 640)
  tab.set_frame_rate(1)
  tab
}

// Holds the space bar for each weight in turn, at 250 grams a second.
pub fn pour(tab: BrowserTab, weights: [Int]) {
  for grams in weights {
    tab.key_down("space")
    wait(4ms * grams)
    tab.key_up("space")
    wait(1.5s)
  }
}

pub fn press(tab: BrowserTab, key: Str, times: Int) {
  for _ in 0..times { tab.press(key) }
}

// A click with no key or pointer behind it, as some voice controls send.
pub fn bare_click(tab: BrowserTab, target: Str = "Hold to pour") { tab.fire_event(target, "click") }

// Lets time pass unseen, apart from its last second.
pub fn skip(tab: BrowserTab, time: Duration) {
  tab.hide()
  wait(time - 1s)
  tab.show()
  wait(1s)
}

fn only_text(tab: BrowserTab, selector: Str) -> Text {
  [text] = tab.texts(css(selector)) else panic("the page has just one {selector}")
  text
}

// What the bowl in the middle says.
pub fn weight(tab: BrowserTab) -> Text { only_text(tab, ".weight") }

// The caption's two parts.
pub fn title(tab: BrowserTab) -> Text { only_text(tab, ".caption h2") }

pub fn words(tab: BrowserTab) -> Text { only_text(tab, ".caption p") }

// The lines of the recipe book.
pub fn rows(tab: BrowserTab) -> List<Text> { tab.texts(css("tbody tr:has(.handful)")) }

pub fn row_of(name: Str) -> Text { css("tbody tr", showing: name) }

// The names in the rows that are marked.
pub fn chosen_rows(tab: BrowserTab) -> List<Text> { tab.texts(css("tbody [aria-pressed=true]")) }

// The lines of "Your recipes".
pub fn listed(tab: BrowserTab) -> List<Text> { tab.texts(css("ol li")) }
