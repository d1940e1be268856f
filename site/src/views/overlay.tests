import test_tabs { BrowserTab, css }
import ../steps { enter, number, open_bench }

with test_tabs

test "the overlay gives the wood beyond each hole, and marks what's too little" {
  tab = open_bench()
  enter(tab, "Peg 2 from shoulder", "2 1/2")
  expect tab.texts(css(".band[data-edge=tenon_end]")) == ["2 23/32", "1 23/32"]
  expect tab.texts(css(".band[data-edge=housing_floor]")) == ["1 1/8", "2 1/8"]
  expect tab.texts(css(".band.short")) == ["1 23/32"]
  tab.click("Drawbore overlay")
  expect tab.count(css(".overlay")) == 0
}

test "the tenon's hole is drawn toward the beam, whichever side that's on" {
  tab = open_bench()
  tab.click("Remove peg 2")
  for (side, label, share) in [
    ("the right", "offset 3/32 →", "0.25"), ("the left", "← offset 3/32", "-0.25"),
  ] {
    tab.type("The beam is on", side)
    shift = number(tab, ".tenon-hole", "cx") - number(tab, "#front-view .peg", "cx")
    expect (shift / number(tab, ".tenon-hole", "r")).to_fixed(2) == share
    expect tab.texts(css(".offset")) == [label]
  }
}

test "the figures of two pegs that are level are listed with their numbers, and nothing is over them" {
  set_time_limit(120s)
  tab = open_bench()
  tab.click("Through tenon")
  enter(tab, "Peg 2 from shoulder", "4")
  enter(tab, "Peg 2 from top", "2")
  expect tab.texts(css("#front-view .listed")) == [
    "Peg 1: 5 23/32 to the tenon's end, 1 1/8 to the floor, offset 3/32 →",
    "Peg 2: 3 7/32 to the tenon's end, 3 5/8 to the floor, offset 3/32 →",
  ]
  expect tab.count(css(".band text")) == 0

  others = tab.bounding_boxes(css("#front-view :is(text, .peg, .face)"))
  for line in tab.bounding_boxes(css(".listed")) {
    expect others.count(it => it.overlaps(line)) == 1
  }

  tab.click("Wraps and sheets")
  expect tab.texts(css("#joint-code")) == ["DN7XZW"] and tab.is_visible("Ready to print.")
}

test "each starting joint has room for its figures by its holes" {
  tab = open_bench()
  tab.click(each("Inches", "Millimeters"))
  for starter in ["Wall girt", "Through tenon", "Anchor beam", "Tie beam"] {
    tab.click(starter)
    expect tab.count(css(".listed")) == 0
    expect tab.count(css(".band text")) == 2 * tab.count(css("#front-view .peg"))
  }
}

test "a listed figure is marked if it's too little, and goes with the overlay" {
  tab = open_bench()
  enter(tab, "Peg 1 from shoulder", "3 3/4")
  enter(tab, "Peg 2 from top", "2")
  expect tab.texts(css(".listed .short")) == ["15/32"]
  tab.click("Drawbore overlay")
  expect tab.count(css(".listed")) == 0
}

fn view_box(tab: BrowserTab) -> Text? { tab.attribute(css("#front-view"), "viewBox") }

test "the front view grows by a line for each listed peg past two, while the overlay is on" {
  set_time_limit(120s)
  tab = open_bench()
  tab.click("Anchor beam")
  expect view_box(tab) == "0 0 560 540"
  for _ in 0..2 { tab.click("Add a peg") }
  expect tab.texts(css(".listed .whose")) == ["Peg 1:", "Peg 3:", "Peg 4:", "Peg 5:"]
  expect tab.texts(css(".listed"))[3]
    == "Peg 5: 5 23/32 to the tenon's end, 3 3/8 to the floor, offset 3/32 →"
  expect tab.texts(css(".band text")) == ["6 15/32", "2 5/8"]
  expect view_box(tab) == "0 0 560 572"

  tab.click("Drawbore overlay")
  expect view_box(tab) == "0 0 560 540"
  tab.click("Wraps and sheets")
  expect tab.texts(css("#joint-code")) == ["CNT3T2"]
}
