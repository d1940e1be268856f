import json
import test_tabs { css }
import ../rules/samples { sample }
import ../steps { enter, open_bench }

with test_tabs

test "a fatter post gets a deeper housing, and the joint stays where it was" {
  tab = open_bench()
  expect tab.is_visible("In this post it's 5/8 in deep.")
  enter(tab, "Post width", "8.75")
  expect tab.value("Post width") == "8 3/4"
  expect tab.is_visible("In this post it's 1 1/4 in deep.")
  expect tab.value("Floor from reference") == "7 1/2"
}

test "a field takes a fraction's character, a curly inch mark and centimeters" {
  tab = open_bench()
  for (typed, shown) in [("8 ⅜", "8 3/8"), ("8¼”", "8 1/4"), ("20.32 cm", "8")] {
    enter(tab, "Post width", typed)
    expect tab.value("Post width") == shown
  }
}

test "an entry that can't be used is put back, with the reason" {
  tab = open_bench()
  enter(tab, "Beam depth", each("", "about 8", "77/8"))
  expect tab.is_visible("Beam depth wasn't changed. Type a length such as 7 3/8.")
  enter(tab, "Beam depth", "200")
  expect tab.is_visible("Beam depth wasn't changed. It can be 63/64 to 24 in.")
  expect tab.value("Beam depth") == "7 7/8"
  enter(tab, "Beam depth", "254 mm")
  expect tab.value("Beam depth") == "10" and tab.count(css(".toast")) == 2
}

test "changing units converts every figure, and loses nothing" {
  tab = open_bench()
  tab.click("Millimeters")
  expect tab.value("Post width") == "206.4"
  enter(tab, "Tenon length", "110")
  expect tab.texts(css("#front-view .measure.of-tenon")) == ["110 mm", "190.5 mm"]
  tab.click("Inches")
  expect tab.value("Post width") == "8 1/8"
  tab.click("Millimeters")
  expect tab.value("Tenon length") == "110"
}

test "the design and its units are still there after a reload" {
  tab = open_bench()
  tab.click("Millimeters")
  enter(tab, "Post thickness", "222")
  tab.reload()
  expect tab.value("Post thickness") == "222"
}

test "a saved design with no drawbore isn't loaded" {
  tab = open_bench()
  enter(tab, "Post width", "9")
  saved = tab.stored(:local, "bench") else panic("nothing was saved")
  tab.store(:local, "bench", saved.replace(`"drawbore":762`, `"drawbore":0`))
  tab.reload()
  expect tab.is_visible("Your saved joint couldn't be read, so this is a new one.")
  expect tab.value("Post width") == "8 1/8"
}

test "a joint that was saved with four margins opens with 3/4 inch beside its mortise" {
  tab = open_bench()
  enter(tab, "Post width", "9")
  enter(tab, "Beside the mortise", "0")
  saved = tab.stored(:local, "bench") else panic("nothing was saved")
  tab.store(:local, "bench", saved.replace(`,"beside_mortise":0`, ""))
  tab.reload()
  tab.click(css("summary", text: "Your edge margins"))
  expect [tab.value("Post width"), tab.value("Beside the mortise")] == ["9", "3/4"]
}

test "pegs can be added up to six, and removed down to one" {
  tab = open_bench()
  for _ in 0..4 { tab.click("Add a peg") }
  expect tab.count(css("#front-view .peg")) == 6 and tab.is_disabled("Add a peg")
  for peg in reverse 2..=6 { tab.click("Remove peg {peg}") }
  expect tab.count(css("#front-view .peg")) == 1 and tab.is_disabled("Remove peg 1")
}

test "on the reference side, a fatter post leaves the housing as it is" {
  tab = open_bench()
  tab.type("It enters the post's", "reference side")
  enter(tab, "Post width", "9")
  expect tab.value("Floor from reference") == "5/8"
  expect tab.is_visible("In this post it's 5/8 in deep.")
}

test "a starting joint is sized to the timbers, and keeps them and the margins" {
  tab = open_bench()
  tab.click("Millimeters")
  enter(tab, "Post width", "252")
  enter(tab, "To post's edges", "40")
  tab.click("Through tenon")
  fields = ["Post width", "To post's edges", "Tenon length", "Peg diameter", "Peg 1 from shoulder"]
  expect fields.map(it => tab.value(it)) == ["252", "40", "240", "20", "50"]
  expect tab.texts(css(".starter[aria-pressed=true]")) == ["Through tenon"]
  tab.click("Through tenon")
  tab.click("Undo")
  expect tab.value("Tenon length") == "114.3"
}

test "a refused entry doesn't move what's being clicked" {
  tab = open_bench()
  tab.type("Post width", "")
  before = tab.bounding_box("Wall girt")
  tab.click("Wall girt")
  expect tab.bounding_box("Wall girt").overlaps(before) and tab.count(css("#front-view .peg")) == 1
}

test "each field sets the measurement that it names" {
  tab = open_bench()
  tab.click("Millimeters")
  entries = [
    ("Post width", 205), ("Post thickness", 195), ("Beam depth", 210), ("Beam thickness", 155),
    ("Tenon length", 120), ("Gap at its end", 6), ("Tenon height", 170), ("Down from top", 20),
    ("Tenon thickness", 38), ("In from front", 40), ("Floor from reference", 188),
    ("Housing height", 200), ("Housing width", 143), ("Peg diameter", 24), ("Drawbore offset", 3),
    ("Peg 1 from shoulder", 50), ("Peg 1 from top", 65), ("Peg 2 from shoulder", 55),
    ("Peg 2 from top", 140), ("To tenon's end", 50), ("To its other edges", 25),
    ("To post's edges", 30), ("Between holes", 35), ("Beside the mortise", 18),
  ]
  for (field, length) in entries { enter(tab, field, "{length}") }

  saved = tab.stored(:local, "bench") else panic("nothing was saved")
  expect saved.contains(json.encode(sample()))
  for (field, length) in entries { expect tab.value(field) == "{length}" }
}
