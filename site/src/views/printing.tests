import test_tabs { BrowserTab, becomes_true, css, wait }
import ../steps { enter, enter_timbers, on_paper, open_bench, open_wraps }

with test_tabs

// The size at which the browser lays an element out, in whole millimeters.
fn size_of(tab: BrowserTab, selector: Str) -> Text {
  box = tab.bounding_box(css(selector))
  "{(box.width * 25.4 / 96.0).to_fixed(0)} by {(box.height * 25.4 / 96.0).to_fixed(0)}"
}

test "every sheet has its name, four alignment marks and two true rulers" {
  tab = open_bench()
  tab.click("Millimeters")
  tab.click("Wraps and sheets")
  tab.type("Paper", "A4")
  tab.type("Name on the sheets", "Rosa")
  tab.click("Print 10 sheets")
  tab.set_printing(true)
  expect not tab.is_visible(css(".workbench"))
  expect tab.texts(css(".sheet .heading"))[4..6]
    == ["Mortise wrap 1E (5 of 5) · Rosa", "Tenon wrap 1A (1 of 5) · Rosa"]
  expect tab.texts(css(".sheet .sizes"))[0]
    == "Post 206.4 × 200 mm · Beam 200 × 155.6 mm · Tenon 114.3 × 190.5 × 38.1 mm"
  expect tab.count(css(".sheet .target")) == 40 and tab.count(css(".sheet .ruler")) == 20
  expect size_of(tab, "[data-sheet=post-1E]") == "184 by 271"
  expect size_of(tab, "[data-sheet=post-1E] .across path") == "150 by 3"
  expect size_of(tab, "[data-sheet=post-1E] .down path") == "3 by 150"
}

test "every sheet names the paper that it's for" {
  tab = open_bench()
  tab.set_printing(true)
  expect tab.texts(css(".sheet .paper")) == List.filled(10, "Letter paper")
  for (paper, count) in [("A4", 10), ("A3", 5), ("Tabloid", 5)] {
    tab.set_printing(false)
    tab.type("Paper", paper)
    tab.set_printing(true)
    expect tab.texts(css(".sheet .paper")) == List.filled(count, "{paper} paper")
  }
}

// Returns the code that the page shows, having found it and the paper in every sheet's foot.
fn expect_feet(tab: BrowserTab, paper: Str) -> Text {
  tab.click("Wraps and sheets")
  [code] = tab.texts(css("#joint-code")) else panic("the page shows one code")
  tab.set_printing(true)
  foot = ["{paper} paper", "Code {code}", "Both wraps' codes must match."]
  expect tab.texts(css(".foot-end text")) == List.filled_by(30, i => foot[i % 3])
  tab.set_printing(false)
  code
}

test "every sheet has the page's code, which follows the joint and not the settings" {
  tab = open_bench()
  first = expect_feet(tab, "Letter")
  tab.type("Name on the sheets", "Rosa")
  tab.click("Shape the joint")
  tab.type("Paper", "A4")
  tab.click("Millimeters")
  enter(tab, "Between holes", "30")
  tab.reload()
  expect expect_feet(tab, "A4") == first

  tab.click(css("summary", text: "Pegs"))
  enter(tab, "Peg 1 from top", "51")
  expect expect_feet(tab, "A4") != first
  tab.click("Undo")
  expect expect_feet(tab, "A4") == first
}

test "the longest foot fits the narrowest sheet" {
  tab = open_bench()
  for field in ["Post width", "Post thickness", "Beam depth", "Beam thickness"] {
    enter(tab, field, "10 63/64")
  }

  enter(tab, "Tenon length", "4 63/64")
  enter(tab, "Tenon height", "7 31/64")
  enter(tab, "Tenon thickness", "1 63/64")
  tab.type("Paper", "A4")
  tab.click(each("Inches", "Millimeters"))
  tab.set_printing(true)
  expect size_of(tab, "[data-sheet=post-1A] .join") == "165 by 241"
  words = tab.bounding_boxes(css("[data-sheet=post-1A] > g > g > text"))
  for box in tab.bounding_boxes(css("[data-sheet=post-1A] .foot-end text")) {
    expect words.count(other => other.overlaps(box)) == 1
  }
}

test "a turned sheet is still upright on the paper, and true to size" {
  tab = open_bench()
  enter(tab, "Tenon height", "7 1/4")
  tab.click("Wraps and sheets")
  tab.type("Paper", "A3")
  tab.set_printing(true)
  expect tab.count(css(".sheet")) == 5
  expect size_of(tab, "[data-sheet=post-1C]") == "271 by 394"
  expect size_of(tab, "[data-sheet=post-1C] .across path") == "3 by 152"
  expect size_of(tab, "[data-sheet=post-1C] .mortised rect") == "184 by 38"
}

test "a broken margin stops the button, and the browser's own printing too" {
  tab = open_bench()
  enter(tab, "To tenon's end", "2 3/4")
  expect tab.is_disabled("Can't print yet")
  tab.set_printing(true)
  expect tab.count(css(".sheet")) == 0
  expect tab.is_visible("Peg 1 needs 1/32 in more wood at the tenon's end.")
  tab.set_printing(false)
  tab.click("Undo")
  tab.set_printing(true)
  expect tab.count(css(".sheet")) == 10
}

test "a mortise's cheek may be exactly on its margin, and a thinner one isn't printed" {
  (field, on_margin, thinner, reason) = each(
    ("In from front", "3/4", "1/64", "The mortise needs 47/64 in more wood at the post's front."),
    ("Post thickness", "3 3/4", "3 1/2", "The mortise needs 1/4 in more wood at the post's back."),
  )
  tab = open_bench()
  enter(tab, field, on_margin)
  expect tab.is_visible("Ready to print.") and tab.count(css(".sheet")) > 0

  enter(tab, field, thinner)
  expect tab.is_disabled("Can't print yet") and tab.count(css(".sheet")) == 0
  expect tab.texts(css(".verdict li")) == [reason]
  tab.press("ctrl+p")
  expect becomes_true(1s, () => tab.is_visible("Nothing was printed. Mend the joint first."))
  tab.set_printing(true)
  expect tab.texts(css(".printout li")) == [reason]
  tab.set_printing(false)

  enter(tab, "Beside the mortise", "0")
  expect tab.is_visible("Ready to print.") and tab.count(css(".sheet")) > 0
}

test "Ctrl+P takes account of a size that's still being typed" {
  tab = open_bench()
  tab.type("Tenon length", "3")
  tab.press("ctrl+p")
  expect becomes_true(1s, () => tab.is_visible("Nothing was printed. Mend the joint first."))
}

test "Print doesn't fall back on the old size when the new one can't be read" {
  tab = open_bench()
  tab.type("Post width", "81/4")
  tab.click("Print 10 sheets")
  expect becomes_true(1s, () => tab.is_visible("Nothing was printed. Check that size first."))
}

// Where the middles of some marks are, in millimeters from a sheet's top left corner.
fn middles(tab: BrowserTab, sheet: Str, marks: Str) -> List<Text> {
  paper = tab.bounding_box(css("[data-sheet={sheet}]"))
  tab.bounding_boxes(css("[data-sheet={sheet}] {marks}")).map(box => {
    (x, y) = (box.x + box.width / 2.0 - paper.x, box.y + box.height / 2.0 - paper.y)
    "{(x * 25.4 / 96.0).to_fixed(0)}, {(y * 25.4 / 96.0).to_fixed(0)}"
  })
}

test "a sheet shows its own part of the wrap, between its alignment marks" {
  tab = open_bench()
  tab.set_printing(true)
  expect middles(tab, "post-1D", ".target") == ["14, 5", "185, 5", "14, 228", "185, 228"]

  // The fold is halfway between 1C's marks, and the holes are 6 inches on from it.
  expect middles(tab, "post-1C", ".reference-edge") == ["99, 117"]
  expect middles(tab, "post-1D", ".hole circle") == ["81, 72", "81, 161"]
  expect tab.texts(css("[data-sheet=post-1D] .across text"))
    == ["0", "1", "2", "3", "4", "5", "6 in"]
}

test "there are no sheets to print from when an entry begins until it ends" {
  set_time_limit(120s)

  // The entry is typed back as it was, accepted or refused.
  (ending, key) = each(("", "enter"), ("", "tab"), (" in", "enter"), (" feet", "tab"))
  tab = open_bench()
  labels = tab.texts(css("label:has(.input)"))
  expect labels.size == 24
  for label in labels {
    field = (label.strip_suffix("in") else label).trim()
    size = tab.value(field)
    tab.type(field, "2 1/16")
    expect tab.count(css(".sheet")) == 0
    tab.type(field, size + ending)
    tab.press(key)
    expect tab.count(css(".sheet")) == 10
  }
}

test "README.md's first pair of wraps comes out as it says" {
  set_time_limit(120s)
  tab = open_wraps()
  enter_timbers(tab, ["8 1/4", "8", "8", "6"])
  expect tab.is_visible("In this post it's 3/4 in deep.") and tab.is_visible("Ready to print.")
  expect tab.is_enabled("Print 10 sheets") and tab.texts(css("#joint-code")) == ["ZC4SD8"]
  expect tab.texts(css(".of-sheets")) == ["5 sheets", "5 sheets"]
  expect on_paper(tab, ".code") == List.filled(10, "Code ZC4SD8")
  for (part, datum) in [("post", "↓ Top of beam ↓"), ("beam", "↓ Shoulder ↓")] {
    for face in ["far", "front", "side", "back"] {
      expect tab.texts(css("#wrap-{part} [data-face={face}] .datum-name")) == [datum]
    }

    expect on_paper(tab, "[data-sheet={part}-1C] .wrap > text") == ["Fold on the reference edge"]
  }
}

test "a sheet's heading has the name without its outer spaces, and nothing for a blank one" {
  tab = open_wraps()
  for (name, heading) in [
    ("  Rosa  ", "Mortise wrap 1A (1 of 5) · Rosa"),
    ("   ", "Mortise wrap 1A (1 of 5)"),
  ] {
    enter(tab, "Name on the sheets", name)
    expect tab.attribute(css("[data-sheet=post-1A]"), "aria-label") == heading
    expect on_paper(tab, ".heading")[0] == heading
  }
}

test "Print is refused for a second after an entry is, and no longer" {
  (delay, is_refused) = each((800ms, true), (1200ms, false))
  tab = open_bench()
  enter(tab, "Post width", "81/4")
  wait(delay)
  tab.press("ctrl+p")
  wait(100ms)
  expect tab.is_visible("Nothing was printed. Check that size first.") == is_refused
}
