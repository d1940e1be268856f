import test_tabs { css, open_tab }

with test_tabs

test "the first visit shows a joint, with its sizes" {
  tab = open_tab("/")
  expect tab.texts(css("#front-view .measure.of-tenon")) == ["4 1/2 in", "7 1/2 in"]
  expect tab.texts(css("#front-view .measure.of-housing")) == ["7 1/2 in", "7 1/2 in"]
  expect tab.texts(css("#top-view .measure")) == ["1 1/2", "1 1/2"]
  expect tab.count(css("#front-view .peg")) == 2
}
