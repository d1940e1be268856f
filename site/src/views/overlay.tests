import test_tabs { css }
import ../steps { enter, number, open_bench }

with test_tabs

test "the overlay gives the wood beyond each hole, and marks what's too little" {
  tab = open_bench()
  enter(tab, "Peg 2 from shoulder", "2 1/2")
  expect tab.texts(css(".band[data-edge=tenon_end]")) == ["2 23/32", "1 23/32"]
  expect tab.texts(css(".band[data-edge=housing_floor]")) == ["1 1/8", "2 1/8"]
  expect tab.texts(css(".band.short")) == ["1 23/32"]
  tab.click("Drawbore overlay")
  expect tab.count(css(".overlay")) == 0
}

test "the tenon's hole is drawn toward the beam, whichever side that's on" {
  tab = open_bench()
  tab.click("Remove peg 2")
  for (side, label, share) in [
    ("the right", "offset 3/32 →", "0.25"), ("the left", "← offset 3/32", "-0.25"),
  ] {
    tab.type("The beam is on", side)
    shift = number(tab, ".tenon-hole", "cx") - number(tab, "#front-view .peg", "cx")
    expect (shift / number(tab, ".tenon-hole", "r")).to_fixed(2) == share
    expect tab.texts(css(".offset")) == [label]
  }
}
