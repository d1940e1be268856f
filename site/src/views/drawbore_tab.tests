import test_tabs { BrowserTab, css, wait }
import ../steps { enter, figures, open_bench }

with test_tabs

fn open_lesson() -> BrowserTab {
  tab = open_bench()
  tab.click("See the drawbore")
  tab
}

test "the close-up shows the offset in proportion to the hole" {
  tab = open_lesson()
  enter(tab, "Peg diameter", "1")
  enter(tab, "Drawbore offset", "3/16")
  expect tab.texts(css("#offset")) == ["3/16 in offset"]
  expect figures(tab, ".tenon-hole", ["cx", "r"]) == ["37.50", "100.00"]
}

test "the table gives the wood on every side of every hole" {
  tab = open_lesson()
  enter(tab, "Peg 2 from shoulder", "2 1/2")
  expect tab.texts(css("thead th")) == [
    "Peg", "Tenon's end", "Tenon's top", "Tenon's bottom", "Shoulder", "Housing's floor",
    "Post's other side",
  ]
  expect tab.texts(css("tbody tr")) == [
    "Peg 1 2 23/32 in 1 5/8 in 5 1/8 in 1 1/32 in 1 1/8 in 5 5/8 in",
    "Peg 2 1 23/32 in 5 1/8 in 1 5/8 in 2 1/32 in 2 1/8 in 4 5/8 in",
  ]
  expect tab.texts(css("td .danger")) == ["1 23/32 in"]
}

test "driving the peg closes the joint, and the slider takes over from it" {
  tab = open_lesson()
  expect tab.attribute(css("#drawn-beam"), "transform") == "translate(15.0 0)"
  tab.click("Drive the peg")
  wait(5s)
  expect tab.is_visible("The sprung peg holds it tight.")
  expect tab.attribute(css("#drawn-beam"), "transform") == "translate(0.0 0)"

  tab.click("Drive the peg")
  tab.type("How far the peg is driven", "30")
  wait(5s)
  expect tab.is_visible("The taper draws the tenon in.")
}

test "wood that's a hair short of a margin never reads as enough" {
  tab = open_lesson()
  enter(tab, "Peg 1 from top", "1.374")
  expect tab.texts(css("td .danger")) == ["63/64 in"]
}
