import ./design { Timber }
import ./length { mm }
import ./samples { sample }

type Post = sound | wide | too_narrow | too_thin
data Student { post: Post, wants_mortise: Bool, wants_tenon: Bool }

table timber(post: Post) -> Timber {
  :sound      => Timber { width: 200 * mm, thickness: 190 * mm }
  :wide       => Timber { width: 300 * mm, thickness: 190 * mm }
  :too_narrow => Timber { width: 187 * mm, thickness: 190 * mm }
  :too_thin   => Timber { width: 200 * mm, thickness: 95 * mm }
}

test "a class gets its ticked wraps in order, unless a pair with a tick is refused" (
  students: List<Student>,
) {
  var roster = Roster(), wanted = List<Text>(), refused = List<Text>(), sheet_count = 0
  for id, student in students[..min(students.size, 24)] {
    name = "Student {id}"
    roster.add(name, timber(student.post), sample().beam)
    roster.tick(id, :post, student.wants_mortise)
    roster.tick(id, :beam, student.wants_tenon)
    if student.post is :too_narrow | :too_thin and (student.wants_mortise or student.wants_tenon) {
      refused.push(name)
    }

    if student.wants_mortise { wanted.push("{name} Mortise") }
    if student.wants_tenon { wanted.push("{name} Tenon") }

    // A wide post has more girth, and its deep housing makes the tenon's wrap longer.
    per_wrap = if student.post is :wide { 6 } else { 5 }
    sheet_count += per_wrap * [student.wants_mortise, student.wants_tenon].count(it => it)
  }

  expect refused_pairs(roster, sample(), :a4).map(pair => "{pair.name}") == refused
  found = approve_class(roster, sample(), :a4)
  expect (found is none) == (wanted.is_empty() or not refused.is_empty())
  if found is some(job) {
    expect job.shares.flat_map(it => it.parts().map(part => "{it.pair.name} {part.cut}")) == wanted
    expect job.sheet_count(saves_paper: false) == sheet_count
  }
}
