// A short code for a joint in its timbers, by which one print's sheets are told from another's.
import ./design { Design, Distance }

// There are no vowels, so a code can't spell a word or a size of paper, and no 0, 1 or L to
// misread.
const symbols = "23456789BCDFGHJKMNPQRSTVWXYZ"
const code_size = 6

// This is the largest prime that six symbols can spell. It's more than any length, so no change to
// just one of them can be lost in the remainder.
const prime = 481_890_259
const multiplier = 297_824_561

type Remainder = Int where 0 <= it < prime

pub fn joint_code(design: Design) -> Text {
  var rest: Int = fingerprint(facts(design)), code = ""
  for _ in 0..code_size {
    code.push(symbols[rest % symbols.size])
    rest /= symbols.size
  }

  code
}

// All of the design but its margins.
fn facts(design: Design) -> List<Distance> {
  (post, beam, joint) = (design.post, design.beam, design.joint)
  (tenon, housing) = (joint.tenon, joint.housing)
  var found: List<Distance> = [
    post.width, post.thickness, beam.width, beam.thickness,
    Int(joint.entry), Int(joint.hand), if housing.runs_across { 1 } else { 0 },
    tenon.length, tenon.drop, tenon.height, tenon.inset, tenon.thickness, joint.end_gap,
    housing.floor, housing.height, housing.width, joint.peg_diameter, joint.drawbore,
  ]
  for peg in joint.pegs { found.extend([peg.along, peg.down]) }

  found
}

fn fingerprint(numbers: [Distance]) -> Remainder {
  last = numbers.last() else return 0
  (fingerprint(numbers[..numbers.size - 1]) + last) * multiplier % prime
}

pub proof fn one_change_changes_the_fingerprint(one: [Distance], other: [Distance], changed: Size) {
  require changed < one.size == other.size
  require every i in 0..one.size { (one[i] != other[i]) == (i == changed) }
  claim fingerprint(one) != fingerprint(other)

  last = one.size - 1
  if changed < last {
    one_change_changes_the_fingerprint(one[..last], other[..last], changed)
  } else {
    prove one[..last] == other[..last]
  }
}
