import test_tabs { BrowserTab, css }
import ../rules/samples { sample }
import ../steps { enter, open_bench }

with test_tabs

test "each broken margin is named, with how much wood is missing" {
  tab = open_bench()
  expect tab.is_visible("Ready to print.")
  enter(tab, "Peg 1 from top", "1 1/4")
  enter(tab, "Peg 2 from shoulder", "2 1/2")
  expect tab.texts(css(".verdict li")) == [
    "Peg 1 needs 1/8 in more wood at the tenon's top.",
    "Peg 2 needs 9/32 in more wood at the tenon's end.",
  ]

  enter(tab, "To its other edges", "7/8")
  expect tab.texts(css("#front-view .handle:has(.unsafe)")) == ["2"]
  enter(tab, "To tenon's end", "1 23/32")
  expect tab.is_visible("Ready to print.")
}

test "a broken margin in the post or between two holes is named" {
  tab = open_bench()
  enter(tab, "Between holes", "3")
  enter(tab, "To post's edges", "1.126")
  expect tab.texts(css(".verdict li")) == [
    "Peg 1 needs 1/64 in more wood at the housing's floor.",
    "Peg 2 needs 1/64 in more wood at the housing's floor.",
    "Pegs 1 and 2 need 1/4 in more wood between them.",
  ]
}

// No joint is known that comes to this, so it can't be seen on the page.
test "a wrap with no room for its targets is named" {
  expect explain(:no_room_for_targets(:beam), sample(), :inches)
    == "The holes leave no room for the targets that join the tenon wrap's sheets. Move a peg, or choose another paper."
}

test "a blind mortise with little wood under it prints, with a caution" {
  tab = open_bench()
  tab.type("It enters the post's", "reference side")
  tab.click("Through tenon")
  for (width, left) in [("8 7/16", "1/16"), ("8.452", "1/16"), ("9.124", "47/64")] {
    enter(tab, "Post width", width)
    expect tab.texts(css(".caution"))
      == ["Take care. Only {left} in of wood is left under the mortise."]
    expect tab.is_visible("Ready to print.") and tab.count(css(".sheet")) > 0
  }

  // The first leaves a through mortise, and the second leaves exactly the margin.
  for width in ["8 3/8", "9 1/8"] {
    enter(tab, "Post width", width)
    expect tab.is_visible("Ready to print.") and tab.count(css(".caution")) == 0
  }
}

test "a housing over 1 1/2 inches deep prints, with a caution that rounds its depth up" {
  tab = open_bench()
  enter(tab, "Post width", "9")
  expect tab.is_visible("In this post it's 1 1/2 in deep.") and tab.count(css(".caution")) == 0
  for (width, depth) in [("9 1/8", "1 5/8"), ("9.001", "1 33/64")] {
    enter(tab, "Post width", width)
    expect tab.texts(css(".caution"))
      == ["Take care. The housing is {depth} in deep. Check the post's width."]
    expect tab.is_visible("Ready to print.") and tab.count(css(".sheet")) > 0
  }

  tab.click("Millimeters")
  enter(tab, "Tenon length", "180")
  expect tab.texts(css(".caution")) == [
    "Take care. Only 4.1 mm of wood is left under the mortise.",
    "Take care. The housing is 38.2 mm deep. Check the post's width.",
  ]
}

test "a beam that's too small is reported, and the joint can be trimmed to it" {
  tab = open_bench()
  enter(tab, "Beam depth", "7 3/8")
  expect tab.texts(css(".verdict li")) == ["The beam is too small to fill the housing."]
  tab.click("Trim the joint to fit")
  expect [tab.value("Housing height"), tab.value("Tenon height")] == ["7", "7"]
  expect tab.is_visible("Ready to print.")
}

// The tenon is as deep as the beam, and near its back.
fn take_away_the_housing(tab: BrowserTab) {
  enter(tab, "Floor from reference", "8 1/8")
  enter(tab, "Tenon height", "7 7/8")
  enter(tab, "In from front", "4 1/2")
  expect tab.is_visible("This post gets no housing.") and tab.is_visible("Ready to print.")
}

type Gain = fatter_post | typed_floor | dragged_floor | trim

test "a joint that gains a housing keeps its mortise, and still prints" {
  tab = open_bench()
  take_away_the_housing(tab)
  match each(Gain.fatter_post, :typed_floor, :dragged_floor, :trim) {
    :fatter_post => enter(tab, "Post width", "8 1/4")
    :typed_floor => enter(tab, "Floor from reference", "8")
    :dragged_floor => tab.press_in("Housing's floor", "left")
    :trim => {
      enter(tab, "Post width", "8")
      tab.click("Trim the joint to fit")
    }
  }

  expect tab.is_visible("Ready to print.")
  expect ["Tenon height", "In from front", "Housing height", "Housing width"].map(
    it => tab.value(it)
  ) == ["7 7/8", "4 1/2", "7 7/8", "6"]
}

test "a new housing changes size only as far as it must" {
  (field, size, height, width) = each(
    ("Tenon height", "7 1/2", "7 1/2", "5 1/2"),
    ("Tenon height", "7 3/4", "7 3/4", "5 1/2"),
    ("In from front", "4 1/4", "7 1/2", "5 3/4"),
    ("Beam thickness", "5 1/4", "7 1/2", "5 1/4"),
  )
  tab = open_bench()
  enter(tab, "Post width", "7 1/2")
  expect tab.is_visible("This post gets no housing.")
  enter(tab, field, size)
  enter(tab, "Post width", "7 5/8")
  expect [tab.value("Housing height"), tab.value("Housing width")] == [height, width]
}

test "trimming the housing to a thinner beam leaves a mortise that fits where it is" {
  tab = open_bench()
  enter(tab, "In from front", "3 3/4")
  enter(tab, "Beam thickness", "5 3/8")
  tab.click("Trim the joint to fit")
  expect ["In from front", "Tenon thickness", "Housing width"].map(it => tab.value(it))
    == ["3 3/4", "1 1/2", "5 1/4"]
}
