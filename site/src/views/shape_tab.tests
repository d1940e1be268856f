import json
import test_tabs { BrowserTab, css, open_blank_tab }
import ../rules/samples { sample }
import ../steps { number }

with test_tabs

fn open_sample() -> BrowserTab {
  tab = open_blank_tab()
  tab.store(:local, "bench", "\{\"design\": {json.encode(sample())}, \"units\": \"millimeters\"}")
  tab.visit("/")
  tab
}

// Where a block is drawn, in millimeters from the post's left and the beam's upper edge on screen.
fn drawn(tab: BrowserTab, board: Str, block: Str) -> Text {
  per_mm = number(tab, "{board} .post", "width") / 205.0
  x = number(tab, "{board} {block}", "x") - number(tab, "{board} .post", "x")
  y = number(tab, "{board} {block}", "y") - number(tab, "{board} .grain + .beam", "y")
  (width, height) =
    (number(tab, "{board} {block}", "width"), number(tab, "{board} {block}", "height"))
  [x, y, width, height].map(it => (it / per_mm).to_fixed(0)).join(" ")
}

test "the front view is to scale, and its figures are the joint's" {
  tab = open_sample()
  expect drawn(tab, "#front-view", ".tenon") == "68 20 120 170"
  expect drawn(tab, "#front-view", ".mortise") == "62 20 126 170"
  expect drawn(tab, "#front-view", ".housing") == "188 0 17 200"
  expect drawn(tab, "#front-view", ".room") == "115 45 43 120"
  expect tab.texts(css("#front-view .measure")) == ["120 mm", "170 mm", "188 mm", "200 mm"]
}

test "the view from above is to scale, and its figures are the joint's" {
  tab = open_sample()
  expect drawn(tab, "#top-view", ".post") == "0 -40 205 195"
  expect drawn(tab, "#top-view", ".tenon") == "68 77 120 38"
  expect drawn(tab, "#top-view", ".housing") == "188 12 17 143"
  expect tab.texts(css("#top-view .measure")) == ["38", "40"]
}
