import json
import test_tabs { css, open_blank_tab, open_tab }
import ./rules/design { Design }

with test_tabs

test "the first visit shows a joint, with its sizes" {
  tab = open_tab("/")
  expect tab.texts(css("#front-view .measure.of-tenon")) == ["4 1/2 in", "7 1/2 in"]
  expect tab.texts(css("#front-view .measure.of-housing")) == ["7 1/2 in", "7 1/2 in"]
  expect tab.texts(css("#top-view .measure")) == ["1 1/2", "1 1/2"]
  expect tab.count(css("#front-view .peg")) == 2
}

test "pulled apart, the tenon stands clear of its mortise, on the beam's side" {
  tab = open_tab("/")
  tab.click("Anchor beam")
  expect tab.count(css("#apart-view .bored")) == 6
  for side in ["the right", "the left"] {
    tab.type("The beam is on", side)
    mortise = tab.bounding_box(css("#apart-view .mortise"))
    tenon = tab.bounding_box(css("#apart-view .tenon"))
    expect not tenon.overlaps(mortise) and (tenon.x > mortise.x) == (side == "the right")
  }
}

test "every stage fits a phone" {
  tab = open_tab("/")
  tab.resize(390, 800)
  for stage in ["See the drawbore", "Wraps and sheets", "The class", "Shape the joint"] {
    tab.click(stage)
    expect not tab.overflows_horizontally(css("html"))
    expect not tab.overflows_horizontally(css("[role=tablist]"))
  }
}

test "the paper is chosen beside the Print button at every stage, on a phone too" {
  tab = open_tab("/")
  tab.resize(each(320, 390, 800, 1400), 800)
  for stage in ["See the drawbore", "Wraps and sheets", "Shape the joint"] {
    tab.click(stage)
    (paper, print) = (tab.bounding_box("Paper"), tab.bounding_box("Print 10 sheets"))
    expect tab.is_visible("Paper") and not tab.overflows_horizontally(css(".masthead"))
    tick = tab.bounding_box("Save paper")
    expect (tick.x - paper.x).abs() < 200.0 and (tick.y - paper.y).abs() < 50.0
    expect (paper.y - print.y).abs() < 5.0 and 0.0 < print.x - paper.x - paper.width < 20.0
  }
}

test "any saved design can be shown at every stage" (design: Design) {
  set_time_limit(120s)
  tab = open_blank_tab()
  tab.store(:local, "bench", "\{\"design\": {json.encode(design)}}")
  tab.visit("/")
  expect tab.count(css("#front-view .peg")) == design.joint.pegs.size
  tab.click("See the drawbore")
  expect tab.count(css("tbody tr")) == design.joint.pegs.size
  tab.click("Wraps and sheets")
  expect tab.is_visible("Ready to print.") == (tab.count(css(".flat")) == 2)
}

test "the page survives being used at random" {
  set_time_limit(120s)
  open_tab("/").run_random_steps(80)
}
