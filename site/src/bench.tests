import random
import test_tabs { open_tab }
import ./steps { enter, open_bench }

with test_tabs

test "switching units in another tab doesn't take away Undo" {
  tab = open_bench()
  enter(tab, "Tenon length", "5")
  tab.click("Wall girt")
  open_tab("/").click("Millimeters")
  expect tab.is_enabled("Undo")
  tab.click("Undo")
  expect tab.value("Tenon length") == "127"
}

type Step = measure | undo | redo | switch_units | pick_paper | save_paper | sign

// The post's widths that one tab should be able to go back and forward to.
data Trail { past: List<Int> = [], future: List<Int> = [] }

test "each tab can undo all that it has done since the other changed the design" {
  set_time_limit(120s)

  // Tabs are slow to open, so this has a few long sessions.
  var dice = random.new(each(1, 2, 3))
  tabs = [open_tab("/"), open_tab("/")]
  for tab in tabs { tab.click("Wraps and sheets") }
  enter(tabs[1], "Post width", "8")
  enter(tabs[0], "Post width", "9")

  var width = 9, trails = [Trail { past: [8] }, Trail {}]
  for turn in 0..40 {
    (used, step) = (dice.below(2), Step.all[dice.below(Step.all.size)])
    (tab, before) = (tabs[used], width)
    edit trail = trails[used]
    match step {
      :measure => {
        width = if width == 12 { 8 } else { width + 1 }
        enter(tab, "Post width", "{width}")
        trail = Trail { past: trail.past + [before] }
      }
      :undo => {
        width = trail.past.pop() else continue
        trail.future.push(before)
        tab.click("Undo")
      }
      :redo => {
        width = trail.future.pop() else continue
        trail.past.push(before)
        tab.click("Redo")
      }
      :switch_units => for units in ["Millimeters", "Inches"] { tab.click(units) }
      :pick_paper => tab.type("Paper", if turn % 2 == 0 { "A3" } else { "Tabloid" })
      :save_paper => tab.click("Save paper")
      :sign => tab.type("Name on the sheets", "Student {turn}")
    }

    if width != before { trails[1 - used] = Trail {} }
    for i, shown in tabs {
      expect shown.value("Post width") == "{width}"
      expect shown.is_disabled("Undo") == trails[i].past.is_empty()
      expect shown.is_disabled("Redo") == trails[i].future.is_empty()
    }
  }
}
