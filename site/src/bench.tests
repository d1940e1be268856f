import test_tabs { open_tab }
import ./steps { enter, open_bench }

with test_tabs

test "switching units in another tab doesn't take away Undo" {
  tab = open_bench()
  enter(tab, "Tenon length", "5")
  tab.click("Wall girt")
  open_tab("/").click("Millimeters")
  expect tab.is_enabled("Undo")
  tab.click("Undo")
  expect tab.value("Tenon length") == "127"
}
