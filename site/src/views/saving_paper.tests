import json
import test_tabs { BrowserTab, becomes_true, css, open_blank_tab }
import ../rules/samples { sample }
import ../steps {
  ann, ben, di, enter, enter_timbers, handout, on_paper, open_bench, open_wraps, outcomes,
  paste_pairs, printed, wrap_sheets,
}

with test_tabs

fn open_on_reference_side() -> BrowserTab {
  tab = open_bench()
  tab.type("It enters the post's", "reference side")
  tab.click("Wraps and sheets")
  tab
}

fn grayed(tab: BrowserTab) -> Text {
  expect tab.count(css(".cell.left-out")) == tab.count(css(".cell-name.left-out"))
  tab.texts(css(".cell-name.left-out")).join(" ")
}

fn choose_big_timbers(tab: BrowserTab) {
  for field in ["Post width", "Post thickness", "Beam depth"] { enter(tab, field, "10") }
  enter(tab, "Beam thickness", "8")
  tab.click("Tie beam")
}

test "six of a 10 inch post's sheets are left out, grayed and counted as saved" {
  set_time_limit(120s)
  tab = open_on_reference_side()
  choose_big_timbers(tab)
  expect tab.is_enabled("Print 16 sheets") and grayed(tab) == "" and tab.count(css("#savings")) == 0

  tab.click("Save paper")
  expect tab.is_enabled("Print 10 sheets")
  expect printed(tab)
    == wrap_sheets("Mortise", "1C 1D 2C 2D", ", Code XWG2NT")
      + wrap_sheets("Tenon", "1A 1B 1C 1D 1E 1F", ", Code XWG2NT")
  expect grayed(tab) == "1A 1B 1E 2A 2B 2E" and tab.is_visible("6 sheets are saved.")
  expect tab.texts(css(".of-sheets")) == ["4 sheets", "6 sheets"]

  // The back's warning would run off 2D, so it's grayed and left off.
  expect on_paper(tab, "[data-sheet=post-2D] [data-face=back] .note") == ["Bore 1 in"]
  expect on_paper(tab, "[data-sheet=post-2C] [data-face=front] .note")
    == ["Mortise inside. Don't cut.", "Bore 1 in"]
  expect tab.texts(css("#wrap-post .left-off .note")).has("Mortise inside. Don't cut.")
  tab.click("Millimeters")
  expect on_paper(tab, ".heading")[..4] == wrap_sheets("Mortise", "1C 1D 2C 2D", "")
  expect tab.is_enabled("Print 10 sheets")
}

test "Save paper outlasts a reload, and without it every sheet prints again" {
  set_time_limit(120s)
  tab = open_on_reference_side()
  tab.type("Paper", "Tabloid")
  tab.click("Save paper")
  tenon = wrap_sheets("Tenon", "1A 1B", ", Code 3PFBJ4")
  expect printed(tab) == wrap_sheets("Mortise", "1B 1C", ", Code 3PFBJ4") + tenon
  expect tab.is_visible("1 sheet is saved.")

  tab.reload()
  expect tab.is_checked("Save paper") and tab.is_enabled("Print 4 sheets")
  tab.click("Save paper")
  expect printed(tab) == wrap_sheets("Mortise", "1A 1B 1C", ", Code 3PFBJ4") + tenon
}

test "with no spare sheet the print is the same, and Save paper is no step to undo" {
  set_time_limit(120s)
  tab = open_on_reference_side()
  tie_beam = tab.texts(css("#joint-code"))
  tab.click("Through tenon")
  before = printed(tab)
  tab.click("Save paper")
  expect before.size == 13 and printed(tab) == before and tab.is_enabled("Print 13 sheets")
  expect tab.texts(css("#savings")) == ["No sheets are saved."]

  tab.click("Undo")
  expect tab.texts(css("#joint-code")) == tie_beam and tab.is_checked("Save paper")
}

test "spare sheets that hold a wrap together still print, and the page says so" {
  set_time_limit(120s)
  tab = open_wraps()
  tab.click("Save paper")
  expect tab.is_enabled("Print 10 sheets") and grayed(tab) == ""
  expect tab.has_text(css("#savings"), "No sheets are saved. 2 spare sheets still print, to hold")

  choose_big_timbers(tab)
  expect on_paper(tab, ".heading")[..8] == wrap_sheets("Mortise", "1A 1B 1C 1D 1E 2A 2D 2E", "")
  expect grayed(tab) == "2B 2C" and tab.is_visible("2 sheets are saved.")
}

test "Save paper is off in an older save" {
  tab = open_blank_tab()
  tab.store(:local, "bench", "\{\"design\": {json.encode(sample())}, \"paper\": \"a3\"}")
  tab.visit("/")
  expect tab.value("Post width") == "8 5/64" and not tab.is_checked("Save paper")
}

fn open_thrifty_class(lines: [Str]) -> BrowserTab {
  tab = open_on_reference_side()
  tab.type("Paper", "Tabloid")
  tab.click("Save paper")
  tab.click("The class")
  paste_pairs(tab, lines)
  tab
}

fn both_wraps(ending: Str) -> List<Text> {
  wrap_sheets("Mortise", "1B 1C", ending) + wrap_sheets("Tenon", "1A 1B", ending)
}

test "with Save paper on, a class's rows, button and handout list count just the sheets that print" {
  set_time_limit(120s)
  tab = open_thrifty_class([ann, ben])
  expect outcomes(tab) == [
    "Ready | Code BRH2YG | 4 sheets | Housing 5/8 in deep",
    "Ready | Code N2F58P | 4 sheets | Housing 5/8 in deep",
  ]
  expect tab.is_enabled("Print 8 sheets")
  expect on_paper(tab, ".handout > p")[0].starts_with("For 8 sheets of Tabloid paper")
  expect handout(tab) == [
    "Ann | 8 1/4 × 8 in | 8 × 6 in | BRH2YG | 4 (2 mortise, 2 tenon) | ",
    "Ben | 7 3/4 × 7 3/4 in | 7 5/8 × 5 3/4 in | N2F58P | 4 (2 mortise, 2 tenon) | ",
  ]
  anns = both_wraps(" · Ann, Code BRH2YG")
  expect printed(tab) == anns + both_wraps(" · Ben, Code N2F58P")

  tab.click("Open Ann")
  for stage in ["Shape the joint", "See the drawbore", "Wraps and sheets"] {
    tab.click(stage)
    expect tab.is_enabled("Print 4 sheets") and printed(tab) == anns
  }
}

test "with Save paper on, a refused pair still stops the class" {
  set_time_limit(120s)
  tab = open_thrifty_class([ann, ben, di])
  expect tab.is_disabled("Can't print yet") and printed(tab).is_empty()
  expect on_paper(tab, ":is(h3, li)")
    == ["Di", "The mortise needs 1/4 in more wood at the post's back."]
  tab.press("ctrl+p")
  expect becomes_true(1s, () => tab.is_visible("Nothing was printed. Mend or untick: Di."))
}

test "she unticks all to print one wrap again, and ticks all in one step to undo" {
  set_time_limit(120s)
  tab = open_thrifty_class([ann, ben])
  rows = outcomes(tab)
  tab.click("Untick all")
  expect tab.is_disabled("Nothing to print") and printed(tab).is_empty() and outcomes(tab) == rows

  tab.click("Ben's Mortise")
  expect handout(tab) == ["Ben | 7 3/4 × 7 3/4 in | 7 5/8 × 5 3/4 in | N2F58P | 2 (2 mortise) | "]
  expect printed(tab) == wrap_sheets("Mortise", "1B 1C", " · Ben, Code N2F58P")

  // The second press changes nothing, and so is no step.
  for _ in 0..2 { tab.click("Tick all") }
  expect tab.is_enabled("Print 8 sheets")
  tab.click("Undo")
  ticks = ["Ann's Mortise", "Ann's Tenon", "Ben's Mortise", "Ben's Tenon"]
  expect ticks.map(it => tab.is_checked(it)) == [false, false, true, false]
  for _ in 0..2 { tab.click("Undo") }
  expect ticks.all(it => tab.is_checked(it))
}

fn save_paper_on(paper: Str, sizes: [Str], starter: Str) -> BrowserTab {
  tab = open_bench()
  tab.type("Paper", paper)
  enter_timbers(tab, sizes)
  for control in [starter, "Save paper", "Wraps and sheets"] { tab.click(control) }
  tab
}

test "a sheet prints if all that it has is some of the shoulder line" {
  set_time_limit(120s)
  tab = save_paper_on("A4", ["10", "11 1/2", "12", "7 1/2"], "Through tenon")
  expect printed(tab).filter(it => it.starts_with("Tenon"))
    == wrap_sheets("Tenon", "1A 1B 1C 1D 2A 2B 2C 2D 3A 3B 3C 3D", ", Code F68JHN")
}

test "a sheet prints so that the back has some of the datum, to keep level" {
  set_time_limit(120s)
  tab = save_paper_on("Letter", ["6", "8", "10", "6"], "Wall girt")
  expect tab.texts(css("#joint-code")) == ["MXFFSZ"]
  expect grayed(tab) == "1B" and tab.is_enabled("Print 12 sheets")
}

test "the same sheets are left out in either unit, and the spare ones that print are counted" {
  set_time_limit(120s)
  tab = save_paper_on("Letter", ["11 3/4", "6", "11 3/4", "6"], "Anchor beam")
  expect tab.texts(css("#joint-code")) == ["8R6BM4"]
  for units in ["Inches", "Millimeters"] {
    tab.click(units)
    expect grayed(tab) == "1D 2B" and tab.count(css("#wrap-post .cell.left-out")) == 2
    expect tab.is_enabled("Print 22 sheets") and tab.is_visible("2 sheets are saved.")
    expect tab.has_text(css("#savings"), " 2 spare sheets still print,")
  }

  tab.click("Save paper")
  expect tab.is_enabled("Print 24 sheets")
}
