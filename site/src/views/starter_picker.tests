import random
import test_tabs { css }
import ../steps { enter, open_bench }

with test_tabs

test "the tie beam's tip says Through in a post that its mortise goes through" {
  tab = open_bench()
  expect tab.attribute("Tie beam", "data-tip") == "Blind, two pegs"
  enter(tab, "Post width", "5")
  expect tab.attribute("Tie beam", "data-tip") == "Through, two pegs"
  tab.click("Tie beam")
  tab.click("Wraps and sheets")
  expect tab.value("Tenon length") == "4 1/2"
  expect tab.count(css("#wrap-post .depth", text: "Mortise, right through")) == 2
  expect tab.count(css(".caution")) == 0
}

test "in timbers of any size, each tip is true of the joint that its button gives" {
  set_time_limit(120s)
  var dice = random.new(1)
  tab = open_bench()
  tab.click("Millimeters")
  for _ in 0..16 {
    for field in ["Post width", "Beam depth"] {
      enter(tab, field, "{25 + dice.below(5 << dice.below(7))}")
    }

    enter(tab, "To tenon's end", "{dice.below(80)}")
    tab.type("It enters the post's", ["far side", "reference side"][dice.below(2)])
    for starter in Starter.all {
      tip = tab.attribute(starter.label, "data-tip") else panic("each has a tip")
      tab.click(starter.label)
      [width, floor, length, gap, drop] = [
        "Post width",
        "Floor from reference",
        "Tenon length",
        "Gap at its end",
        "Down from top",
      ].filter_map(field => tab.value(field).to_float()) else panic("each is a number")
      behind_floor = if tab.value("It enters the post's") == "far_side" {
        floor
      } else {
        width - floor
      }

      if tip.starts_with("Blind") { expect length + gap < behind_floor }
      if tip.starts_with("Through") { expect length + gap >= behind_floor }
      if tip.starts_with("Proud") { expect length > behind_floor }
      expect tip.starts_with("Set down") == (drop > 0.0)
      expect tip.lower_ascii()
        .contains(["one ", "two ", "three "][tab.count(css("#front-view .peg")) - 1])
    }
  }
}
