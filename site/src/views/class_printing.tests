import test_tabs { BrowserTab, becomes_true, css }
import ../steps {
  ann, ben, cy, di, enter, handout, on_paper, open_class, outcomes, paste_pairs, printed,
  wrap_sheets,
}

with test_tabs

test "the class prints its handout list and then each pair's wraps, whatever the sidebar has" {
  set_time_limit(120s)
  tab = open_class()
  paste_pairs(tab, [ann, ben])
  wanted = wrap_sheets("Mortise", "1A 1B 1C 1D 1E", " · Ann, Code ZC4SD8")
    + wrap_sheets("Tenon", "1A 1B 1C 1D 1E", " · Ann, Code ZC4SD8")
    + wrap_sheets("Mortise", "1A 1B 1C 1D 1E", " · Ben, Code BPZVPF")
    + wrap_sheets("Tenon", "1A 1B 1C 1D", " · Ben, Code BPZVPF")
  expect tab.is_enabled("Print 19 sheets") and printed(tab) == wanted
  expect handout(tab) == [
    "Ann | 8 1/4 × 8 in | 8 × 6 in | ZC4SD8 | 10 (5 mortise, 5 tenon) | ",
    "Ben | 7 3/4 × 7 3/4 in | 7 5/8 × 5 3/4 in | BPZVPF | 9 (5 mortise, 4 tenon) | ",
  ]

  expect tab.value("Post width") == "8 1/8"
  for stage in ["Shape the joint", "See the drawbore", "Wraps and sheets"] {
    tab.click(stage)
    expect tab.is_enabled("Print 10 sheets") and handout(tab).is_empty()
    expect on_paper(tab, ".code") == List.filled(10, "Code 5823ZV")
  }

  enter(tab, "Post thickness", "3 1/2")
  expect tab.is_disabled("Can't print yet") and printed(tab).is_empty()
  tab.click("The class")
  expect tab.is_enabled("Print 19 sheets") and printed(tab) == wanted
  expect tab.is_visible("The joint doesn't suit the sidebar's timbers.")
}

test "a refused pair with either tick stops the whole class, and is named" {
  set_time_limit(120s)
  tab = open_class()
  paste_pairs(tab, [ann, ben, cy, di])
  thin = "The mortise needs 1/4 in more wood at the post's back."
  expect outcomes(tab)[3] == "Refused | {thin} | Housing 1/2 in deep"
  expect tab.is_disabled("Can't print yet") and printed(tab).is_empty() and handout(tab).is_empty()
  expect on_paper(tab, ":is(h3, li)")
    == ["Cy", "The housing's floor isn't inside the post.", "Di", thin]
  expect tab.is_visible("The class can't be printed yet. Mend or untick: Cy, Di.")
  tab.press("ctrl+p")
  expect becomes_true(1s, () => tab.is_visible("Nothing was printed. Mend or untick: Cy, Di."))

  for tick in ["Cy's Mortise", "Cy's Tenon", "Di's Mortise"] { tab.click(tick) }
  expect printed(tab).is_empty() and on_paper(tab, ":is(h3, li)") == ["Di", thin]

  enter(tab, "Beside the mortise", "1/2")
  expect tab.is_enabled("Print 24 sheets") and tab.count(css("#class-advice")) == 0
  expect printed(tab)[19..] == wrap_sheets("Tenon", "1A 1B 1C 1D 1E", " · Di, Code 4HBR5Y")

  enter(tab, "To tenon's end", "2 3/4")
  short = [1, 2].map(peg => "Peg {peg} needs 1/32 in more wood at the tenon's end.")
  expect on_paper(tab, ":is(h3, li)") == ["Ann", "Ben", "Di"].flat_map(name => ["{name}"] + short)
  expect printed(tab).is_empty()
}

test "one spoiled wrap is printed again, and the ticks outlast a reload and an Undo" {
  set_time_limit(120s)
  tab = open_class()
  paste_pairs(tab, [ann, ben])
  ticks = ["Ann's Mortise", "Ann's Tenon", "Ben's Mortise", "Ben's Tenon"]
  for tick in ticks[..3] { tab.click(tick) }
  expect handout(tab) == ["Ben | 7 3/4 × 7 3/4 in | 7 5/8 × 5 3/4 in | BPZVPF | 4 (4 tenon) | "]
  expect tab.is_enabled("Print 4 sheets")
    and printed(tab) == wrap_sheets("Tenon", "1A 1B 1C 1D", " · Ben, Code BPZVPF")

  rows = outcomes(tab)
  tab.reload()
  tab.click("The class")
  expect outcomes(tab) == rows
    and ticks.map(it => tab.is_checked(it)) == [false, false, false, true]

  tab.click("Remove Ben")
  expect tab.is_disabled("Nothing to print")
  expect on_paper(tab, "> div > *") == ["There's nothing to print. No wrap is ticked."]
  tab.press("ctrl+p")
  expect becomes_true(1s, () => tab.is_visible("Nothing was printed. No wrap is ticked."))

  tab.click("Undo")
  expect outcomes(tab) == rows
    and ticks.map(it => tab.is_checked(it)) == [false, false, false, true]
}

test "a deep housing's caution is in its row, in the handout list, and on the page once it's opened" {
  tab = open_class()
  paste_pairs(tab, ["Ed; 9; 8; 8; 6", "Flo; 9 1/8; 8; 8; 6"])
  caution = "Take care. The housing is 1 5/8 in deep. Check the post's width."
  [ed, flo] = outcomes(tab) else panic("there are two rows")
  expect ed.starts_with("Ready") and ed.ends_with("| 11 sheets | Housing 1 1/2 in deep")
  expect flo.starts_with("Ready")
    and flo.ends_with("| 11 sheets | Housing 1 5/8 in deep | {caution}")
  expect on_paper(tab, "td:last-child") == ["", caution]
  expect tab.count(css(".verdict .caution")) == 0
  tab.click("Open Flo")
  expect tab.texts(css(".verdict .caution")) == [caution]
}

test "a size or a name that's being typed in a row holds up the print" {
  (field, typed, kind) = each(("Ann's post width", "81/4", "size"), ("Ann's name", "ben", "name"))
  tab = open_class()
  paste_pairs(tab, [ann, ben])
  tab.type(field, typed)
  expect tab.count(css("[hidden] .sheet")) == 19
  tab.click("Print 19 sheets")
  expect becomes_true(1s, () => tab.is_visible("Nothing was printed. Check that {kind} first."))
  expect printed(tab).size == 19
}
