import test_tabs { BrowserTab, becomes_true, css, open_tab, wait }
import ../steps { ann, enter, on_paper, open_bench, open_class, open_wraps, outcomes, paste_pairs }

with test_tabs

// This is empty while printing is refused.
fn code(tab: BrowserTab) -> Text { tab.texts(css("#joint-code")).join("") }

fn toggle(tab: BrowserTab, group: Str) { tab.click(css("summary", text: group)) }

test "Ctrl+Z in one field undoes a size in a group that's closed" {
  set_time_limit(120s)
  tab = open_tab("/")
  toggle(tab, "Pegs")
  enter(tab, "Peg diameter", "5/8")
  toggle(tab, "Pegs")
  tab.click("Beam depth")
  tab.press("ctrl+z")
  toggle(tab, "Pegs")
  expect tab.value("Peg diameter") == "3/4"
  expect on_paper(tab, ".code") == List.filled(10, "Code 5823ZV")
  bores = on_paper(tab, ".note").filter(it => it.starts_with("Bore"))
  expect not bores.is_empty() and bores.all(it => it.starts_with("Bore 3/4 in"))
}

test "a margin that Ctrl+Z brings back stops the print" {
  set_time_limit(120s)
  tab = open_bench()
  tab.type("To tenon's end", "3")
  tab.click("Beam depth")
  enter(tab, "To tenon's end", "2")
  toggle(tab, "Your edge margins")
  tab.click("Beam depth")
  tab.press("ctrl+z")
  toggle(tab, "Your edge margins")
  expect tab.value("To tenon's end") == "3"
  expect tab.texts(css(".verdict li"))
    == [1, 2].map(peg => "Peg {peg} needs 9/32 in more wood at the tenon's end.")
  expect tab.is_disabled("Can't print yet") and on_paper(tab, ".sheet").is_empty()
}

test "in a field, Ctrl+Z takes back its typing, or else the last step" {
  set_time_limit(120s)
  tab = open_wraps()
  enter(tab, "Post width", "9")
  enter(tab, "Beam depth", "8.25")
  expect code(tab) == "M9ZNDM"
  for (key, width, depth, wanted) in [
    ("ctrl+z", "9", "7 7/8", "NGQHC8"),
    ("ctrl+z", "8 1/8", "7 7/8", "5823ZV"),
    ("ctrl+shift+z", "9", "7 7/8", "NGQHC8"),
  ] {
    tab.press(key)
    expect [tab.value("Post width"), tab.value("Beam depth"), code(tab)] == [width, depth, wanted]
    expect on_paper(tab, ".code")
      == List.filled(if width == "9" { 11 } else { 10 }, "Code {wanted}")
  }

  tab.type("Beam depth", "7")
  tab.press("ctrl+z")
  expect [tab.value("Post width"), tab.value("Beam depth")] == ["9", "7 7/8"]
  expect tab.count(css(".sheet")) == 11 and tab.is_enabled("Redo")
}

test "in a pair's field, Ctrl+Z takes back its typing, or else the last step" {
  (field, typed) = each(("Ann's post thickness", "7"), ("Ann's name", "Bea"))
  tab = open_class()
  paste_pairs(tab, [ann])
  enter(tab, "Ann's post width", "9")
  before = tab.value(field)
  tab.type(field, typed)
  tab.press("ctrl+z")
  expect [tab.value(field), tab.value("Ann's post width")] == [before, "9"]
  tab.press("ctrl+z")
  expect tab.value("Ann's post width") == "8 1/4" and outcomes(tab)[0].contains("Code ZC4SD8")
  tab.press("ctrl+y")
  expect tab.value("Ann's post width") == "9"
}

test "in the name on the sheets, Ctrl+Z takes back what she typed since she last left it" {
  tab = open_wraps()
  enter(tab, "Post width", "9")
  tab.type("Name on the sheets", "Rosa")
  tab.click("Beam depth")
  tab.type("Name on the sheets", "Ben")
  tab.press("ctrl+z")
  expect [tab.value("Name on the sheets"), tab.value("Post width")] == ["Rosa", "9"]
  tab.press("ctrl+z")
  expect [tab.value("Name on the sheets"), tab.value("Post width")] == ["Rosa", "8 1/8"]
}

test "in the paste box, Ctrl+Z takes back one edit at a time, which can be put back" {
  tab = open_class()
  tab.paste("Paste a list", ann)
  enter(tab, "Post width", "9")
  tab.type("Paste a list", "Ben")
  for (key, listed, width) in [
    ("ctrl+z", "{ann}", "9"),
    ("ctrl+z", "", "9"),
    ("ctrl+shift+z", "{ann}", "9"),
    ("ctrl+z", "", "9"),
    ("ctrl+z", "", "8 1/8"),
    ("ctrl+shift+z", "", "9"),
  ] {
    tab.press(key)
    expect [tab.value("Paste a list"), tab.value("Post width")] == [listed, width]
  }
}

test "a size is taken as typed even if the field already shows it, and is a step to undo" {
  tab = open_wraps()
  enter(tab, "In from front", "19 mm")
  expect tab.value("In from front") == "3/4" and tab.is_disabled("Can't print yet")
  tab.type("In from front", "3/4")
  tab.press(each("enter", "tab", "ctrl+p"))
  expect becomes_true(1s, () => code(tab) == "VFQPFB")

  // The same length again is no step.
  enter(tab, "In from front", "3/4")
  tab.click("Undo")
  expect tab.value("In from front") == "3/4" and tab.is_disabled("Can't print yet")
}

test "a rounded size isn't entered unless it's typed" {
  set_time_limit(120s)
  tab = open_wraps()
  tab.click("Millimeters")
  tab.press_in("Post width", "enter")
  for _ in 0..4 { tab.press("tab") }
  tab.type("Post width", "206.4")
  for key in ["ctrl+z", "enter", "ctrl+p"] { tab.press(key) }
  wait(1s)
  expect code(tab) == "5823ZV" and tab.is_disabled("Undo")

  expect tab.value("Drawbore offset") == "2.4"
  enter(tab, "Drawbore offset", "2.4")
  expect code(tab) == "VYD3QN"
}

test "two sizes that look equal are equal once she types them" {
  tab = open_wraps()
  tab.click("Millimeters")
  enter(tab, "Housing height", "7 7/8in")
  enter(tab, "Beam depth", "200.0")
  expect tab.value("Housing height") == "200" and tab.is_visible("Trim the joint to fit")
  enter(tab, "Housing height", "200")
  expect code(tab) == "MRJ474"
}

test "Ctrl+Shift+Z does nothing while a field's typing isn't entered, and is Redo once it is" {
  (field, typed) = each(("Name on the sheets", "Rosa"), ("Beam depth", "7 7/8"))
  tab = open_wraps()
  enter(tab, "Post width", "9")
  tab.click("Undo")
  tab.type(field, typed)
  tab.press("ctrl+shift+z")
  expect [tab.value("Post width"), tab.value(field)] == ["8 1/8", typed]
  tab.press("enter")
  tab.press("ctrl+shift+z")
  expect [tab.value("Post width"), code(tab), tab.value(field)] == ["9", "NGQHC8", typed]
}

test "the paste box's typing outlasts a visit to another tab, and can still be taken back" {
  tab = open_class()
  tab.type("Paste a list", ann)
  for stage in ["Shape the joint", "The class"] { tab.click(stage) }
  expect tab.value("Paste a list") == ann
  tab.press_in("Paste a list", "ctrl+z")
  expect tab.value("Paste a list") == ""
  tab.press("ctrl+shift+z")
  expect tab.value("Paste a list") == ann

  tab.click("Add these pairs")
  expect outcomes(tab) == ["Ready | Code ZC4SD8 | 10 sheets | Housing 3/4 in deep"]
  expect tab.value("Ann's name") == "Ann"
}
