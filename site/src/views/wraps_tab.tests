import test_tabs { BrowserTab, css }
import ../steps { enter, figures, number, open_wraps }

with test_tabs

fn box(tab: BrowserTab, selector: Str) -> List<Text> {
  figures(tab, selector, ["x", "y", "width", "height"])
}

fn first_hole(tab: BrowserTab, wrap: Str) -> List<Text> {
  figures(tab, "{wrap} [data-face=front] text + .hole circle", ["cx", "cy", "r"])
}

test "the wraps draw the mortise, the tenon and the holes where they belong" {
  tab = open_wraps()
  enter(tab, "In from front", "2")

  // The mortise is 8 1/8 inches round from the fold, and then 2 more.
  expect box(tab, "#wrap-post .mortised rect") == ["257.18", "0.00", "38.10", "190.50"]
  expect box(tab, "#wrap-beam [data-face=side] .outline") == ["-88.90", "0.00", "38.10", "114.30"]
  expect box(tab, "#wrap-beam [data-face=front] .outline") == ["0.00", "0.00", "190.50", "114.30"]
  expect first_hole(tab, "#wrap-post") == ["152.40", "50.80", "9.53"]
  expect first_hole(tab, "#wrap-beam") == ["50.80", "35.72", "9.53"]
}

test "each face is named, and each cut has its depth" {
  tab = open_wraps()
  expect tab.texts(css("#wrap-beam .title")) == [
    "Beam underside, 6 1/8 in",
    "Beam front (reference), 7 7/8 in",
    "Beam top (reference), 6 1/8 in",
    "Beam back, 7 7/8 in",
  ]
  expect tab.texts(css("#wrap-beam .depth")) == ["Cut 3/8 in deep", "Cut 5/8 in deep"]
  expect tab.texts(css("#wrap-post .depth"))
    == ["Cut 5/8 in deep", "Mortise, 5 3/8 in deep from this face", "Cut 5 1/2 in deep"]
  expect tab.has_text(css("#wrap-beam .note"), "Bore 3/4 in. The 3/32 in drawbore is already in.")
}

test "a fatter post moves nothing on its front, and is cut deeper" {
  tab = open_wraps()
  before = box(tab, "#wrap-post [data-face=front] .outline")
  enter(tab, "Post width", "9")
  enter(tab, "Post thickness", "8 1/2")
  expect box(tab, "#wrap-post [data-face=front] .outline") == before
  expect first_hole(tab, "#wrap-post") == ["152.40", "50.80", "9.53"]
  expect tab.has_text(css("#wrap-post .depth"), "Mortise, 6 1/4 in deep from this face")
}

fn across(tab: BrowserTab, selector: Str) -> List<F64> {
  left = number(tab, selector, "x")
  [left, left + number(tab, selector, "width")]
}

test "each face that isn't a reference points to the edge that it's measured from" {
  tab = open_wraps()
  tab.type("The beam is on", each("the right", "the left"))
  entry = each("far side", "reference side")
  tab.type("It enters the post's", entry)
  expect tab.count(css(".flat .pointer")) == 4
  for wrap in ["#wrap-post", "#wrap-beam"] {
    for (name, neighbor) in [("far", "front"), ("back", "side")] {
      face = "{wrap} [data-face={name}]"
      (tail, tip) =
        (number(tab, "{face} .pointer line", "x1"), number(tab, "{face} .pointer line", "x2"))
      edges = across(tab, "{face} .panel")
      expect edges[0] < tail < edges[1]
      expect (edges + across(tab, "{wrap} [data-face={neighbor}] .panel")).count(
        x => (x - tip).abs() < 0.01
      ) == 2
      expect tab.texts(css("{face} .edge-note")).join(" ")
        == "Marks here are measured from this edge. If this fold misses the corner, cut along it and set this edge on the corner, keeping the line across the faces level."
    }
  }

  if entry == "far side" {
    marked = number(tab, "#wrap-post [data-face=far] .pointer line", "x2")
    expect across(tab, "#wrap-post .mortised rect")
        .map(x => (x - marked).abs().to_fixed(2))
        .sorted()
      == ["38.10", "76.20"]
  }

  expect tab.has_text(
    css(".instructions"),
    "cut along it and set that edge on the corner, keeping the line across the faces level",
  )
}

test "the depth of a thin notch is written beside it, with a pointer" {
  tab = open_wraps()
  enter(tab, "Post width", "7 9/16")
  front = "#wrap-post [data-face=front]"
  expect tab.texts(css("{front} .depth")) == ["Cut 5 1/2 in deep"]
  expect number(tab, "{front} .depth", "font-size") >= 2.5
  notch = across(tab, "{front} .pared rect")
  expect notch[0] < number(tab, "{front} .pointer line", "x2") < notch[1]
  expect notch[0] - 10.0 < number(tab, "{front} .pointer line", "x1") < notch[0]
  expect tab.has_text(css("#wrap-post [data-face=far] .depth"), "Cut 1/16 in deep")
}

test "a through mortise is marked on both sides" {
  tab = open_wraps()
  tab.click("Through tenon")
  expect tab.count(css("#wrap-post .depth", text: "Mortise, right through")) == 2
}

test "there are no wraps while a margin is broken" {
  tab = open_wraps()
  enter(tab, "To tenon's end", "3")
  expect tab.count(css(".wrap")) == 0 and tab.has_text(css(".empty"), "There are no wraps")
}

test "folding a wrap hides the faces that go round behind" {
  tab = open_wraps()
  tab.type("The beam is on", each("the right", "the left"))
  tab.type("Fold them round", "0")
  expect tab.count(css(".folded .title")) == 8
  tab.type("Fold them round", "100")
  expect tab.texts(css(".folded .title")) == [
    "Post far side, 7 7/8 in",
    "Post front (reference), 8 1/8 in",
    "Beam front (reference), 7 7/8 in",
    "Beam top (reference), 6 1/8 in",
  ]
}

test "the sheets on the preview are the ones that the button counts" {
  tab = open_wraps()
  tab.type("Paper", "A3")
  expect tab.texts(css(".of-sheets")) == ["3 sheets", "2 sheets"]
  expect tab.texts(css(".cell-name")) == ["1A", "1B", "1C", "1A", "1B"]
  expect tab.is_enabled("Print 5 sheets")
}

test "a folded wrap hugs its post" {
  tab = open_wraps()
  tab.type("Fold them round", "100")
  for (field, choice) in [
    ("The beam is on", "the left"),
    ("It enters the post's", "reference side"),
    ("The beam is on", "the right"),
  ] {
    tab.type(field, choice)
    paper = tab.bounding_box(css(".folded:has(.post) [data-face=front] .panel"))
    wood = tab.bounding_box(css(".folded .post .facing_front"))
    expect (paper.x - wood.x).abs() < 1.0 and (paper.width - wood.width).abs() < 1.0
  }
}

test "the post's datum is the beam's top, even when the mortise is lower" {
  tab = open_wraps()
  tab.click("Wall girt")
  expect figures(tab, "#wrap-post [data-face=far] .datum", ["y1", "y2"]) == ["0.00", "0.00"]
  expect figures(tab, "#wrap-post .mortised rect", ["y", "height"]) == ["44.45", "146.05"]
}

test "a housing that runs right across is sawn from both faces, and spares the beam's back" {
  tab = open_wraps()
  tab.click("Right across the post")
  expect tab.count(css("#wrap-post .sawn")) == 2
  expect tab.texts(css("#wrap-beam .depth")) == ["Cut 3/8 in deep"]
}
