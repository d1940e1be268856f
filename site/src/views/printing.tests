import test_tabs { BrowserTab, becomes_true, css }
import ../steps { enter, open_bench }

with test_tabs

// The size at which the browser lays an element out, in whole millimeters.
fn size_of(tab: BrowserTab, selector: Str) -> Text {
  box = tab.bounding_box(css(selector))
  "{(box.width * 25.4 / 96.0).to_fixed(0)} by {(box.height * 25.4 / 96.0).to_fixed(0)}"
}

test "every sheet has its name, four alignment marks and two true rulers" {
  tab = open_bench()
  tab.click("Millimeters")
  tab.click("Wraps and sheets")
  tab.type("Paper", "A4")
  tab.type("Name on the sheets", "Rosa")
  tab.click("Print 10 sheets")
  tab.set_printing(true)
  expect not tab.is_visible(css(".workbench"))
  expect tab.texts(css(".sheet .heading"))[4..6]
    == ["Mortise wrap 1E (5 of 5) · Rosa", "Tenon wrap 1A (1 of 5) · Rosa"]
  expect tab.texts(css(".sheet .sizes"))[0]
    == "Post 206.4 × 200 mm · Beam 200 × 155.6 mm · Tenon 114.3 × 190.5 × 38.1 mm"
  expect tab.count(css(".sheet .target")) == 40 and tab.count(css(".sheet .ruler")) == 20
  expect size_of(tab, "[data-sheet=post-1E]") == "184 by 271"
  expect size_of(tab, "[data-sheet=post-1E] .across path") == "150 by 3"
  expect size_of(tab, "[data-sheet=post-1E] .down path") == "3 by 150"
}

test "a turned sheet is still upright on the paper, and true to size" {
  tab = open_bench()
  enter(tab, "Tenon height", "7 1/4")
  tab.click("Wraps and sheets")
  tab.type("Paper", "A3")
  tab.set_printing(true)
  expect tab.count(css(".sheet")) == 5
  expect size_of(tab, "[data-sheet=post-1C]") == "271 by 394"
  expect size_of(tab, "[data-sheet=post-1C] .across path") == "3 by 152"
  expect size_of(tab, "[data-sheet=post-1C] .mortised rect") == "184 by 38"
}

test "a broken margin stops the button, and the browser's own printing too" {
  tab = open_bench()
  enter(tab, "To tenon's end", "2 3/4")
  expect tab.is_disabled("Can't print yet")
  tab.set_printing(true)
  expect tab.count(css(".sheet")) == 0
  expect tab.is_visible("Peg 1 needs 1/32 in more wood at the tenon's end.")
  tab.set_printing(false)
  tab.click("Undo")
  tab.set_printing(true)
  expect tab.count(css(".sheet")) == 10
}

test "Ctrl+P takes account of a size that's still being typed" {
  tab = open_bench()
  tab.type("Tenon length", "3")
  tab.press("ctrl+p")
  expect becomes_true(1s, () => tab.is_visible("Nothing was printed. Mend the joint first."))
}

test "Print doesn't fall back on the old size when the new one can't be read" {
  tab = open_bench()
  tab.type("Post width", "81/4")
  tab.click("Print 10 sheets")
  expect becomes_true(1s, () => tab.is_visible("Nothing was printed. Check that size first."))
}
