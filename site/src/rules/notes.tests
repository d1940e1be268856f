import ./samples { area, sample }

fn left_off(gap: Area) -> List<Text> {
  notes = face_captions(Wrap { design: sample(), part: :post }, :back, :millimeters)
  whole = whole_notes(notes, [gap])
  notes.filter(note => not whole.has(note)).map(note => "{note.text.cut(' ').0}")
}

// The back runs from -195 to -400 mm, and its mortise from -257 to -383 and down to 190.
test "only a note that runs onto a missing sheet is left off" {
  expect left_off(area(-200, 0, -50, 150)) == []
  expect left_off(area(-500, -345, 170, 300)) == ["Mortise"]
  expect left_off(area(-500, -330, 170, 300)) == ["Mortise", "Bore"]
}

test "the note at an edge goes as one, if it would lose a line or its arrow" {
  expect left_off(each(area(-300, 0, 211, 300), area(-197, 0, 0, 300)))
    == ["Marks", "misses", "the"]
}
