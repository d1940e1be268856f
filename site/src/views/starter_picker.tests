import test_tabs { css }
import ../steps { enter, open_bench }

with test_tabs

test "the tie beam's tip says Through in a post that its mortise goes through" {
  tab = open_bench()
  expect tab.attribute("Tie beam", "data-tip") == "Blind, two pegs"
  enter(tab, "Post width", "5")
  expect tab.attribute("Tie beam", "data-tip") == "Through, two pegs"
  tab.click("Tie beam")
  tab.click("Wraps and sheets")
  expect tab.value("Tenon length") == "4 1/2"
  expect tab.count(css("#wrap-post .depth", text: "Mortise, right through")) == 2
}
