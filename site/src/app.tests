import test_tabs { css, open_tab }

with test_tabs

test "the first visit shows a joint, with its sizes" {
  tab = open_tab("/")
  expect tab.texts(css("#front-view .measure.of-tenon")) == ["4 1/2 in", "7 1/2 in"]
  expect tab.texts(css("#front-view .measure.of-housing")) == ["7 1/2 in", "7 1/2 in"]
  expect tab.texts(css("#top-view .measure")) == ["1 1/2", "1 1/2"]
  expect tab.count(css("#front-view .peg")) == 2
}

test "pulled apart, the tenon stands clear of its mortise, on the beam's side" {
  tab = open_tab("/")
  tab.click("Anchor beam")
  expect tab.count(css("#apart-view .bored")) == 6
  for side in ["the right", "the left"] {
    tab.type("The beam is on", side)
    mortise = tab.bounding_box(css("#apart-view .mortise"))
    tenon = tab.bounding_box(css("#apart-view .tenon"))
    expect not tenon.overlaps(mortise) and (tenon.x > mortise.x) == (side == "the right")
  }
}
