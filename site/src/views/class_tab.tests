import json
import test_tabs { BrowserTab, css, open_blank_tab, open_tab }
import ../rules/samples { sample }
import ../steps { ann, ben, cy, di, enter, open_class, outcomes, paste_pairs }

with test_tabs

fn names(tab: BrowserTab) -> List<Text> {
  List.filled_by(
    tab.count(css(".pair-name input")),
    i => tab.value(css(".pairs tbody tr:nth-child({i + 1}) .pair-name input")),
  )
}

fn sizes_of(tab: BrowserTab, name: Str) -> List<Text> {
  ["post width", "post thickness", "beam depth", "beam thickness"].map(
    it => tab.value("{name}'s {it}")
  )
}

test "a new pair has the sidebar's sizes and an unused name, and keeps those sizes" {
  tab = open_class()
  expect tab.is_visible("There are no pairs yet. Add one, or paste a list below.")
  tab.click("Add a pair")
  expect outcomes(tab) == ["Ready | Code 5823ZV | 10 sheets | Housing 5/8 in deep"]
  expect tab.is_checked("Pair 1's Mortise") and tab.is_checked("Pair 1's Tenon")

  enter(tab, "Pair 1's name", "PAIR 2")
  enter(tab, "Beam depth", "9")
  for _ in 0..2 { tab.click("Add a pair") }
  expect names(tab) == ["PAIR 2", "Pair 1", "Pair 3"]
  expect sizes_of(tab, "PAIR 2") == ["8 1/8", "7 7/8", "7 7/8", "6 1/8"]
  expect sizes_of(tab, "Pair 3") == ["8 1/8", "7 7/8", "9", "6 1/8"]
}

test "a row follows its own sizes, and the joint, margins, units and paper" {
  tab = open_class()
  tab.click("Add a pair")
  for (field, size) in [
    ("post width", "8¼"), ("post thickness", "8”"), ("beam depth", "20.32 cm"),
    ("beam thickness", "6"),
  ] {
    enter(tab, "Pair 1's {field}", size)
  }

  expect outcomes(tab) == ["Ready | Code ZC4SD8 | 10 sheets | Housing 3/4 in deep"]
  tab.click("Millimeters")
  tab.type("Paper", "A3")
  expect sizes_of(tab, "Pair 1") == ["209.6", "203.2", "203.2", "152.4"]
  expect outcomes(tab) == ["Ready | Code ZC4SD8 | 5 sheets | Housing 19.1 mm deep"]
  enter(tab, "Floor from reference", "130")
  enter(tab, "Beside the mortise", "40")
  expect outcomes(tab) == [
    [
      "Refused",
      "The mortise needs 1.9 mm more wood at the post's front.",
      "Housing 79.6 mm deep",
      "Take care. Only 9.3 mm of wood is left under the mortise.",
      "Take care. The housing is 79.6 mm deep. Check the post's width.",
    ].join(" | "),
  ]
}

test "a name or a size that can't be used is put back, with the reason" {
  (field, typed, advice) = each(
    ("name", " ", "A pair needs a name."),
    ("name", " PAIR 2 ", "Another pair is already named Pair 2."),
    ("name", "abcdefghijklmnopqrstuvwxyz1234567", "A name can have up to 32 characters."),
    ("post width", "81/4", "Type a length such as 7 3/8."),
    ("beam depth", "25", "It can be 63/64 to 24 in."),
  )
  tab = open_class()
  for _ in 0..2 { tab.click("Add a pair") }
  before = tab.value("Pair 1's {field}")
  enter(tab, "Pair 1's {field}", typed)
  expect tab.is_visible("Pair 1's {field} wasn't changed. {advice}")
  expect tab.value("Pair 1's {field}") == before
}

test "Tab goes on from a name that has just been changed" {
  tab = open_class()
  tab.click("Add a pair")
  tab.type("Pair 1's name", " Ann ")
  tab.press("tab")
  expect tab.is_focused("Ann's post width") and names(tab) == ["Ann"]
}

test "Undo and Redo cover the list and the joint, in the order that they changed" {
  tab = open_class()
  tab.click("Add a pair")
  enter(tab, "Tenon length", "5")
  enter(tab, "Pair 1's post width", "9")
  tab.click("Pair 1's Tenon")
  tab.click("Remove Pair 1")
  tab.click("Undo")
  expect not tab.is_checked("Pair 1's Tenon") and tab.value("Pair 1's post width") == "9"
  for _ in 0..2 { tab.click("Undo") }
  expect tab.is_checked("Pair 1's Tenon") and tab.value("Pair 1's post width") == "8 1/8"
  expect tab.value("Tenon length") == "5"
  for _ in 0..2 { tab.click("Undo") }
  expect names(tab).is_empty() and tab.value("Tenon length") == "4 1/2" and tab.is_disabled("Undo")
  tab.click("Redo")
  expect names(tab) == ["Pair 1"]
}

test "a save from before the class opens with an empty list" {
  tab = open_blank_tab()
  tab.store(:local, "bench", "\{\"design\": {json.encode(sample())}, \"units\": \"millimeters\"}")
  tab.visit("/")
  tab.click("The class")
  expect tab.value("Post width") == "205" and tab.is_visible("0 of 24 pairs")
}

test "two tabs share the list, and Undo in one can't erase the other's pair" {
  (one, other) = (open_class(), open_tab("/"))
  other.click("The class")
  for _ in 0..2 { one.click("Add a pair") }
  one.type("Pair 2's post width", "9")
  other.click("Remove Pair 1")
  expect one.is_disabled("Undo")
  one.press("enter")
  other.click("Add a pair")
  for tab in [one, other] {
    expect names(tab) == ["Pair 2", "Pair 1"]
    expect [tab.value("Pair 2's post width"), tab.value("Pair 1's post width")] == ["9", "8 1/8"]
  }

  expect one.is_disabled("Undo") and other.is_enabled("Undo")
}

test "the widest sizes can be read in full, on a phone too" {
  tab = open_class()
  tab.click("Add a pair")
  enter(tab, "Pair 1's post width", "23 63/64")
  tab.resize(each(320, 390, 800, 1000, 1280), 800)
  expect not tab.overflows_horizontally(css("html"))
    and not tab.overflows_horizontally(css(".pairs"))
  expect not tab.overflows_horizontally("Pair 1's post width")
}

test "a paste with a bad line adds nothing, and says which line and why" {
  tab = open_class()
  paste_pairs(tab, [ann, "", "Jo; 81/4; 8; 8; 6"])
  expect tab.texts(css(".paste-box .alert"))
    == ["Nothing was added. Line 3: Post width can't be read. Type a length such as 7 3/8."]
  expect names(tab).is_empty() and tab.is_disabled("Undo")
  expect tab.value("Paste a list").ends_with("Jo; 81/4; 8; 8; 6")

  paste_pairs(tab, [ann])
  expect tab.count(css(".paste-box .alert")) == 0 and tab.value("Paste a list") == ""
  for (line, why) in [
    (" ANN ; 8; 8; 8; 6", "Another pair is already named Ann."),
    ("Kit; 8; 8; 8", "Beam thickness is missing."),
    ("Kit; 25; 8; 8; 6", "Post width is out of range. It can be 63/64 to 24 in."),
    ("Kit; 8; 8; 8; 6; 4", "There's more than a name and four sizes."),
  ] {
    paste_pairs(tab, [line])
    expect tab.texts(css(".paste-box .alert")) == ["Nothing was added. Line 1: {why}"]
  }

  paste_pairs(tab, ["Kit; 8¼; 8”; 20.32 cm; 6", "Lee\t8¼\t8”\t20.32 cm\t6"])
  expect names(tab) == ["Ann", "Kit", "Lee"]
  expect outcomes(tab) == List.filled(3, "Ready | Code ZC4SD8 | 10 sheets | Housing 3/4 in deep")
}

const hal = "Hal; 8; 8; 7 7/8; 5 1/4"

test "a pair that gains a housing has it sized in its own beam, and for itself alone" {
  tab = open_class()
  enter(tab, "Post width", "7 1/2")
  enter(tab, "Tenon height", "7 3/4")
  paste_pairs(tab, [hal, ann, "Gus; 7 1/2; 8; 8; 6", ben])
  expect outcomes(tab) == [
    "Ready | Code 2D992S | 12 sheets | Housing 1/2 in deep",
    "Ready | Code 6BJP4F | 13 sheets | Housing 3/4 in deep",
    "Ready | Code CB3J6V | 13 sheets | No housing",
    "Refused | The tenon runs off the beam's end. | Housing 1/4 in deep",
  ]
  expect [tab.value("Housing height"), tab.value("Housing width")] == ["7 1/2", "5 1/2"]
}

fn name_on_the_sheets(tab: BrowserTab) -> Text {
  tab.click("Wraps and sheets")
  name = tab.value("Name on the sheets")
  tab.click("The class")
  name
}

test "she opens a refused pair and trims the joint for everyone, and undoes each in one step" {
  tab = open_class()
  paste_pairs(tab, [ann, ben, cy])
  before = outcomes(tab)
  expect before == [
    "Ready | Code ZC4SD8 | 10 sheets | Housing 3/4 in deep",
    "Ready | Code BPZVPF | 9 sheets | Housing 1/4 in deep",
    "Refused | The housing's floor isn't inside the post. | No housing",
  ]

  tab.click("Open Cy")
  expect tab.attribute("Open Cy", "aria-current") == "true"
  expect tab.count(css(".pairs [aria-current=true]")) == 1
  tab.click("Trim the joint to fit")
  expect tab.value("Floor from reference") == "7" and name_on_the_sheets(tab) == "Cy"
  expect tab.texts(css(".outcome .badge")) == ["Ready", "Ready", "Ready"]
  expect tab.texts(css(".outcome > :last-child"))
    == ["Housing 1 1/4 in deep", "Housing 3/4 in deep", "Housing 3/8 in deep"]
  expect outcomes(tab)[0].contains("Code RFVQMN")

  tab.click("Undo")
  expect outcomes(tab) == before and tab.value("Post width") == "7 3/8"
  tab.click("Undo")
  expect tab.value("Post width") == "8 1/8" and name_on_the_sheets(tab) == ""
  for _ in 0..2 { tab.click("Redo") }
  expect tab.value("Post width") == "7 3/8" and name_on_the_sheets(tab) == "Cy"
}

test "only the Undo of an Open changes the name on the sheets" {
  tab = open_class()
  tab.click("Add a pair")
  for _ in 0..2 { tab.click("Open Pair 1") }
  enter(tab, "Tenon length", "5")
  tab.click("Wraps and sheets")
  tab.type("Name on the sheets", "Rosa")
  for (button, name) in [("Undo", "Rosa"), ("Undo", ""), ("Redo", "Rosa"), ("Redo", "Rosa")] {
    tab.click(button)
    expect tab.value("Name on the sheets") == name
  }

  expect tab.value("Tenon length") == "5"
}

test "a pair that gains a housing is opened with that same housing" {
  (name, width, code) = each(("Hal", "5 1/4", "2D992S"), ("Ann", "5 1/2", "6BJP4F"))
  tab = open_class()
  enter(tab, "Post width", "7 1/2")
  enter(tab, "Tenon height", "7 3/4")
  paste_pairs(tab, [hal, ann])
  tab.click("Open {name}")
  expect [tab.value("Housing height"), tab.value("Housing width")] == ["7 3/4", width]
  tab.click("Wraps and sheets")
  expect tab.texts(css("#joint-code")) == [code]
}

test "a 25th pair is refused, and one Undo takes back a paste of 24" {
  set_time_limit(120s)
  tab = open_class()
  lines = List.filled_by(24, i => "Student {i}; 8 1/4; 8; 8; 6")
  paste_pairs(tab, [lines.join("\n")])
  expect tab.is_enabled("Print 240 sheets") and tab.count(css(".outcome")) == 24
  expect tab.count(css(".handout tbody tr")) == 24
  expect tab.is_visible("24 of 24 pairs") and tab.is_disabled("Add a pair")
  paste_pairs(tab, [ann])
  expect tab.is_visible("Nothing was added. Line 1: The list holds no more than 24 pairs.")
  tab.click("Undo")
  expect names(tab).is_empty() and tab.is_disabled("Undo")
}

const bo = "Bo; 7 3/4; 8; 7 3/8; 5 3/8"

fn open_class_with_no_housing(lines: [Str]) -> BrowserTab {
  tab = open_class()
  enter(tab, "Post width", "7 1/2")
  enter(tab, "Tenon height", "7")
  paste_pairs(tab, lines)
  tab
}

fn named(tab: BrowserTab) -> List<Text> { tab.texts(css("#changed-pairs strong")) }

test "an Open that gets another pair refused names him, until it's undone" {
  tab = open_class_with_no_housing([ann, ben, bo])
  before = outcomes(tab)
  expect before.all(it => it.starts_with("Ready")) and before[2].contains("Code R975W3")

  tab.click("Open Ann")
  expect outcomes(tab)[..2] == before[..2]
  expect outcomes(tab)[2].starts_with("Refused | The beam is too small to fill the housing.")
  expect tab.texts(css("#changed-pairs")) == [
    "Opening that pair changed the shared housing, and so the code or verdict of: Bo. Undo puts them back.",
  ]

  tab.click("Undo")
  expect outcomes(tab) == before and named(tab) == []
  tab.click("Redo")
  expect named(tab) == ["Bo"]
  for button in ["Undo", "Remove Bo", "Open Ann"] { tab.click(button) }
  expect named(tab) == []
}

test "pairs whose codes change are named, ticked or not, and one that stays refused isn't" {
  tab = open_class_with_no_housing([ann, cy, bo, ben])
  tab.click("Untick all")
  before = outcomes(tab)
  tab.click("Open Bo")
  expect [0, 1, 2, 3].map(i => outcomes(tab)[i] == before[i]) == [false, true, true, false]
  expect tab.texts(css(".outcome .badge")) == ["Ready", "Refused", "Ready", "Ready"]
  expect named(tab) == ["Ann, Ben"]
}

test "pairs are named just while one Undo would put them back" {
  tab = open_class_with_no_housing([ann, bo])
  other = open_tab("/")
  tab.click("Open Ann")
  for label in ["Open Ann", "Save paper", "Tick all"] { tab.click(label) }
  other.click("Millimeters")
  expect named(tab) == ["Bo"]

  if each(true, false) { tab.click("Ann's Tenon") } else { other.click("Wall girt") }
  expect named(tab) == []
}

test "a pair that stays refused is named if its reasons change" {
  tab = open_class_with_no_housing([ann, "Vi; 7 3/4; 3 1/2; 7 3/8; 5 3/8", di])
  tab.click("Open Ann")
  expect tab.texts(css(".outcome .badge")) == ["Ready", "Refused", "Refused"]
  expect named(tab) == ["Vi"]
}

test "an Open that Undo comes back to isn't announced again, but is still undone and redone whole" {
  tab = open_class_with_no_housing([ann, bo])
  for label in ["Open Ann", "Ann's Tenon"] { tab.click(label) }
  for (button, name, changed) in [
    ("Undo", "Ann", ""), ("Undo", "", ""), ("Redo", "Ann", "Bo"), ("Redo", "Ann", ""),
  ] {
    tab.click(button)
    expect name_on_the_sheets(tab) == name and named(tab).join("") == changed
  }
}
