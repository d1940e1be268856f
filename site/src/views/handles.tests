import test_tabs { BrowserTab, css, open_tab }
import ../steps { enter, number, open_bench }

with test_tabs

// Takes hold of a handle's middle, and moves it by these inches of timber, without letting go.
fn pull(tab: BrowserTab, board: Str, handle: Str, right: F64, down: F64) {
  frame = tab.bounding_box(css(board))
  grip = tab.bounding_box(css("{board} [aria-label=\"{handle}\"]"))
  zoom = (if board == "#front-view" { 560.0 } else { 380.0 }) / frame.width
  x = (grip.x + grip.width / 2.0 - frame.x) * zoom
  y = (grip.y + grip.height / 2.0 - frame.y) * zoom
  inch = number(tab, "{board} .post", "width") / 8.125
  tab.point_at(css(board), x, y)
  tab.pointer_down()
  tab.point_at(css(board), x + right * inch / 2.0, y + down * inch / 2.0)
  tab.point_at(css(board), x + right * inch, y + down * inch)
}

fn drag(tab: BrowserTab, board: Str, handle: Str, right: F64, down: F64) {
  pull(tab, board, handle, right, down)
  tab.pointer_up()
}

test "the tenon, the housing and the pegs follow the pointer" {
  tab = open_bench()
  drag(tab, "#front-view", "Tenon's end", -1.0, 0.3)
  drag(tab, "#front-view", "Tenon's top", 0.0, 0.5)
  drag(tab, "#front-view", "Tenon's bottom", 0.0, -0.75)
  drag(tab, "#front-view", "Housing's floor", -0.25, 0.0)
  drag(tab, "#front-view", "Housing's seat", 0.0, -0.375)
  drag(tab, "#front-view", "Peg 2", -0.5, -0.75)
  drag(tab, "#front-view", "Tenon, up and down", 0.0, 0.125)
  expect ["Tenon length", "Down from top", "Tenon height"].map(it => tab.value(it))
    == ["5 1/2", "5/8", "6 1/4"]
  expect ["Floor from reference", "Housing height"].map(it => tab.value(it)) == ["7 1/4", "7 1/8"]
  expect ["Peg 2 from shoulder", "Peg 2 from top"].map(it => tab.value(it)) == ["2", "4 7/8"]
}

test "a drag that ends an entry keeps both" {
  tab = open_bench()
  typed = each("8", "7 7/8")
  tab.type("Post thickness", typed)
  drag(tab, "#front-view", "Tenon's end", -1.0, 0.0)
  expect [tab.value("Post thickness"), tab.value("Tenon length")] == [typed, "5 1/2"]
  expect tab.count(css(".sheet")) > 0
}

test "an entry that takes away the handle leaves no drag behind" {
  tab = open_bench()
  tab.type("Post width", "7 1/2")
  drag(tab, "#front-view", "Housing's seat", 0.0, -0.5)
  expect tab.value("Housing height") == "7 1/2" and tab.count(css(".sheet")) > 0
}

test "from above, up the screen is toward the back" {
  tab = open_bench()
  drag(tab, "#top-view", "Tenon, front to back", 0.0, -0.5)
  drag(tab, "#top-view", "Tenon's back cheek", 0.0, -0.25)
  drag(tab, "#top-view", "Tenon's front cheek", 0.0, 0.625)
  drag(tab, "#top-view", "Housing's back", 0.0, 0.5)
  expect ["In from front", "Tenon thickness", "Housing width"].map(it => tab.value(it))
    == ["1 3/8", "2 3/8", "5"]
}

test "a whole drag is one step to undo, and a click is none" {
  tab = open_bench()
  drag(tab, "#front-view", "Tenon's end", -1.0, 0.0)
  tab.click("Peg 1")
  tab.click("Undo")
  expect tab.value("Tenon length") == "4 1/2" and tab.is_disabled("Undo")
  tab.press("ctrl+shift+z")
  expect tab.value("Tenon length") == "5 1/2" and tab.is_disabled("Redo")
}

test "Escape or Undo in the middle of a drag abandons just that drag" {
  tab = open_bench()
  enter(tab, "Tenon length", "5")
  pull(tab, "#front-view", "Tenon's end", -1.0, 0.0)
  expect tab.value("Tenon length") == "6"
  tab.press(each("escape", "ctrl+z"))
  tab.point_at(css("#front-view"), 20.0, 20.0)
  tab.pointer_up()
  expect tab.value("Tenon length") == "5"
}

test "a second finger is ignored, and an interrupted touch changes nothing" {
  tab = open_bench()
  board = css("#front-view")
  (first, second) = (`[aria-label="Peg 1"] .peg`, `[aria-label="Peg 2"] .peg`)
  (x, y) = (number(tab, first, "cx"), number(tab, first, "cy"))
  tab.finger_down(board, x, y)
  tab.finger_move(board, x, y + number(tab, first, "r") * 2.0)
  tab.finger_down(board, x, number(tab, second, "cy"), finger: 2)
  tab.finger_move(board, 99.0, 400.0, finger: 2)
  tab.finger_up(finger: 2)
  expect [tab.value("Peg 1 from top"), tab.value("Peg 2 from top")] == ["2 3/4", "5 1/2"]
  tab.cancel_touch()
  expect tab.value("Peg 1 from top") == "2" and tab.is_disabled("Undo")
}

test "what's half typed is kept when a drag begins" {
  tab = open_bench()
  tab.type("Peg diameter", "7/8")
  drag(tab, "#front-view", "Tenon's end", -1.0, 0.0)
  expect [tab.value("Peg diameter"), tab.value("Tenon length")] == ["7/8", "5 1/2"]
}

test "the arrow keys move a handle a step at a time" {
  tab = open_bench()
  tab.press_in("Peg 1", "left")
  tab.press("down")
  tab.press("down")
  expect [tab.value("Peg 1 from shoulder"), tab.value("Peg 1 from top")] == ["1 5/8", "2 1/4"]
}

test "neither a drag nor Undo erases what another tab has done meanwhile" {
  tab = open_bench()
  enter(tab, "Gap at its end", "1/8")
  other = open_tab("/")
  pull(tab, "#front-view", "Tenon's end", -1.0, 0.0)
  enter(other, "Post width", "9")
  tab.pointer_up()
  expect [tab.value("Post width"), tab.value("Tenon length")] == ["9", "4 1/2"]
  expect tab.is_disabled("Undo")
}

test "with the beam on the left, the tenon grows to the right" {
  tab = open_bench()
  tab.type("The beam is on", "the left")
  drag(tab, "#front-view", "Tenon's end", 1.0, 0.0)
  expect tab.value("Tenon length") == "5 1/2"
}
