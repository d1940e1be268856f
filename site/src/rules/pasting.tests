import ./length { inch, mm }

fn pasted(text: Str, units: Units = :inches) -> Roster {
  var roster = Roster()
  paste(edit roster, text, units)
  roster
}

test "each line gives a name and four sizes, in that order, with tabs or semicolons" {
  text = each(
    "Ann; 9; 8; 7; 6\nBen;5;4;3;2",
    "\n Ann \t9\t8\t7\t6\t\r\n \t \r\nBen\t5;4\t3;2;\r\n",
    "Ann; 9”; 20.32 cm; 177.8 mm; 6 in\n\nBen; 5; 4; 3; 2\n",
  )
  pairs = pasted(text).pairs
  expect pairs.map(pair => "{pair.name}") == ["Ann", "Ben"]
  expect pairs.flat_map(it => [it.post.width, it.post.thickness, it.beam.width, it.beam.thickness])
    == [9, 8, 7, 6, 5, 4, 3, 2].map(it => it * inch)
}

test "bare numbers are in the page's units" {
  expect pasted("Ann; 205; 8 in; 200; 150", units: :millimeters).pairs[0].post
    == Timber { width: 205 * mm, thickness: 8 * inch }
}

test "the first line that can't be added is named, with why" {
  (line, fault) = each(
    ("Jo; 81/4; 8; 8; 6", Fault.unreadable(:post_width)),
    ("Jo; 8; 8; 8", :missing(:beam_thickness)),
    ("Jo\t8\t\t8\t8\t6", :missing(:post_thickness)),
    ("Jo, 8, 8, 8, 6", :missing(:post_width)),
    ("Jo; 8; 8; 24 1/64; 6", :beyond_limits(:beam_depth)),
    ("Jo; 8; 8; 8; 24.9 mm", :beyond_limits(:beam_thickness)),
    ("Jo; 8; 8; 8; 6; 4", :too_many_sizes),
    ("\t8\t8\t8\t6", :objection(:no_name)),
    (" ANN ; 8; 8; 8; 6", :objection(:name_taken("Ann"))),
  )
  _ = pasted("Ann; 8; 8; 8; 6\n\n{line}\nnonsense") catch bad {
    expect bad == BadLine { number: 3, fault }
    return
  }

  panic("the line was added")
}

test "the 25th pair is refused" {
  lines = List.filled_by(26, i => "Student {i}; 8; 8; 8; 6")
  expect pasted(lines[..24].join("\n")).pairs.size == 24
  expect pasted(lines.join("\n")) fails BadLine { number: 25, fault: :objection(:full) }
}

test "any text adds a pair for each line that isn't blank, or none" (text: Text, units: Units) {
  var roster = pasted("Ann; 8; 8; 8; 6")
  paste(edit roster, "Ben; 8 in; 8 in; 8 in; 6 in\n{text}", units) catch _ {
    expect roster == pasted("Ann; 8; 8; 8; 6")
    return
  }

  expect roster.pairs.size == 2 + text.lines().count(line => not unicode.trim(line).is_empty())
}
