import test_tabs { css, wait }
import ./helpers { opened, playing, pour, rows }

with test_tabs

test "the book starts with Agnes's measures" {
  expect rows(opened()) == ["Agnes 204 112 182 204 182 134 182 1200"]
}

test "your row fills in as you pour, and marks the handfuls that are sounding" {
  set_time_limit(120s)
  tab = playing()
  pour(tab, [100, 250])
  expect rows(tab) == ["You 100 250 · · · · · 350", "Agnes 204 112 182 204 182 134 182 1200"]
  expect tab.texts(css(".sounding")) == ["250", "112"]
}

test "generations go by in a hidden tab, and their different measures all add up" {
  set_time_limit(120s)
  tab = playing()
  tab.hide()
  wait(145s)
  tab.show()
  wait(500ms)

  lines = rows(tab).map(row => row.words().list().map(word => "{word}"))
  expect lines.size == 10 and lines[0][0] == "Alma" and lines[9][0] == "Ottilie"
  for line in lines {
    expect line[1..8].filter_map(word => word.to_int()).sum() == 1200
  }

  for i in 1..10 { expect lines[i][1..] != lines[i - 1][1..] }
}
