// Half a note can say something false, so one that would run onto a sheet that's left out isn't
// drawn at all. The depths aren't among these, since their sheets always print.
import ./captions { Caption, face_captions }
import ./geometry { Area }
import ./layout { Face }
import ./length { Units }
import ./wrap { Wrap }

// The notes are all of one face's. `gaps` are the cells of the sheets that are left out.
pub fn whole_notes(notes: [Caption], gaps: [Area]) -> List<Caption> {
  claim every note in notes {
    result.has(note) == every line in notes {
      not (is_same_note(line, note) and is_cropped(line.inked(), gaps))
    }
  }

  claim every note in result { notes.has(note) }

  cropped = notes.filter(line => is_cropped(line.inked(), gaps))
  notes.filter(note => not cropped.any(line => is_same_note(line, note)))
}

// The note at a face's edge is the only one that has several lines.
fn is_same_note(one: Caption, other: Caption) -> Bool {
  one == other or (one.role is :edge_note and other.role is :edge_note)
}

// Some of these places would be on a sheet that's left out.
pub fn is_cropped(places: [Area], gaps: [Area]) -> Bool {
  places.any(place => gaps.any(gap => gap.overlaps(place)))
}

// Where the bore size is on the front, and where it is on the back. Each has both units' places, so
// that switching units can't change which sheets print.
pub fn bore_notes(wrap: Wrap) -> List<List<Area>> {
  Face.all.filter(face => face.is_bored()).map(face => {
    notes = Units.all.flat_map(units => face_captions(wrap, face, units))
    notes.filter(note => note.role is :bore).flat_map(note => note.inked())
  })
}
