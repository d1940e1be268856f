// What the page tests do again and again.
import test_tabs { BrowserTab, css, open_tab }

// Opens the page, and unfolds all of its fields.
pub fn open_bench() -> BrowserTab {
  tab = open_tab("/")
  for title in ["Tenon and mortise", "Housing", "Pegs", "Your edge margins"] {
    tab.click(css("summary", text: title))
  }

  tab
}

pub fn open_wraps() -> BrowserTab {
  tab = open_bench()
  tab.click("Wraps and sheets")
  tab
}

pub fn open_class() -> BrowserTab {
  tab = open_bench()
  tab.click("The class")
  tab
}

pub const ann = "Ann; 8 1/4; 8; 8; 6"
pub const ben = "Ben; 7 3/4; 7 3/4; 7 5/8; 5 3/4"
pub const cy = "Cy; 7 3/8; 8; 8; 6"
pub const di = "Di; 8; 3 1/2; 8; 6"

pub fn paste_pairs(tab: BrowserTab, lines: [Str]) {
  tab.type("Paste a list", lines.join("\n"))
  tab.click("Add these pairs")
}

// What each row of the class's list says, with a bar between its parts.
pub fn outcomes(tab: BrowserTab) -> List<Text> {
  List.filled_by(
    tab.count(css(".outcome")),
    i => tab.texts(css(".pairs tbody tr:nth-child({i + 1}) .outcome > *")).join(" | "),
  )
}

// Each sheet's heading and code.
pub fn printed(tab: BrowserTab) -> List<Text> {
  tab.set_printing(true)
  (headings, codes) = (tab.texts(css(".sheet .heading")), tab.texts(css(".sheet .code")))
  tab.set_printing(false)
  List.filled_by(headings.size, i => "{headings[i]}, {codes[i]}")
}

// What `printed` gives for the sheets of one wrap that have these names, such as "1B 1C".
pub fn wrap_sheets(cut: Str, names: Str, ending: Str) -> List<Text> {
  sheets = names.words().list()
  List.filled_by(sheets.size, i => "{cut} wrap {sheets[i]} ({i + 1} of {sheets.size}){ending}")
}

pub fn on_paper(tab: BrowserTab, selector: Str) -> List<Text> {
  tab.set_printing(true)
  found = tab.texts(css(".printout {selector}"))
  tab.set_printing(false)
  found
}

pub fn handout(tab: BrowserTab) -> List<Text> {
  on_paper(tab, ".handout:first-child td").chunks(6).map(line => line.join(" | "))
}

pub fn enter(tab: BrowserTab, field: Str, text: Str) {
  tab.type(field, text)
  tab.press("enter")
}

// Reads some of an element's attributes as numbers, to two places.
pub fn figures(tab: BrowserTab, selector: Str, names: [Str]) -> List<Text> {
  names.map(name => number(tab, selector, name).to_fixed(2))
}

pub fn number(tab: BrowserTab, selector: Str, name: Str) -> F64 {
  tab.attribute(css(selector), name)?.to_float() else panic("the attribute isn't a number")
}

// The sizes are the post's and then the beam's.
pub fn enter_timbers(tab: BrowserTab, sizes: [Str]) {
  for i, field in ["Post width", "Post thickness", "Beam depth", "Beam thickness"] {
    enter(tab, field, sizes[i])
  }
}
