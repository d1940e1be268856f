// A print job for the whole class, which is all that its handout list and sheets are drawn from.
import ./design { Design }
import ./job { Job, approve, is_printable, reasons_to_refuse }
import ./joint_code { joint_code }
import ./roster { Pair, Roster }
import ./sheets { Paper }
import ./wrap { Part }

// What one pair gets. Its job is for both wraps, since a pair is judged whole.
pub type Share { pub readonly pair: Pair, pub readonly job: Job }
  claim @pair.prints_mortise or @pair.prints_tenon
  claim @job.design.post == @pair.post and @job.design.beam == @pair.beam

pub fn Share.parts(self) -> List<Part> {
  claim result.has(:post) == @pair.prints_mortise and result.has(:beam) == @pair.prints_tenon
  claim result.size == 1 or result == [:post, :beam]

  Part.all.filter(part => @pair.is_ticked(part))
}

pub fn Share.sheet_count(self, saves_paper: Bool) -> Int {
  @parts().sum(part => @job.printed(part, saves_paper).size)
}

pub type ClassJob { pub readonly shares: List<Share> }

pub fn ClassJob.sheet_count(self, saves_paper: Bool) -> Int {
  @shares.sum(share => share.sheet_count(saves_paper))
}

pub fn approve_class(roster: Roster, shared: Design, paper: Paper) -> ClassJob? {
  spec ticked = roster.pairs.filter(pair => pair.prints_mortise or pair.prints_tenon)
  claim never panics
  claim (result is not none)
    == (not ticked.is_empty() and every pair in ticked { is_printable(pair.design(shared), paper) })

  // Each ticked pair gets the job that it would get alone, in the list's order.
  claim if result is some(found) {
    found.shares.size == ticked.size and every i, share in found.shares {
      share.pair == ticked[i] and approve(ticked[i].design(shared), paper) == some(share.job)
    }
  }

  var shares = List<Share>()
  for pair in roster.ticked() {
    shares.push(Share { pair, job: try approve(pair.design(shared), paper) })
  }

  if shares.is_empty() { none } else { ClassJob { shares } }
}

// The pairs that hold up the class's print.
pub fn refused_pairs(roster: Roster, shared: Design, paper: Paper) -> List<Pair> {
  claim every pair: Pair {
    result.has(pair)
      == (roster.pairs.has(pair)
        and (pair.prints_mortise or pair.prints_tenon)
        and not is_printable(pair.design(shared), paper))
  }

  roster.ticked().filter(pair => approve(pair.design(shared), paper) is none)
}

// The pairs, ticked or not, whose code or verdict is changed by a change to the shared design. One
// that stays refused shows no code, so only its reasons count.
pub fn changed_pairs(roster: Roster, before: Design, after: Design, paper: Paper) -> List<Pair> {
  claim every pair in roster.pairs {
    (was, now) = (pair.design(before), pair.design(after))
    if is_printable(was, paper) or is_printable(now, paper) {
      result.has(pair)
        == (is_printable(was, paper) != is_printable(now, paper)
          or joint_code(was) != joint_code(now))
    }
  }

  roster.pairs.filter(pair => {
    (was, now) = (pair.design(before), pair.design(after))
    reasons = reasons_to_refuse(was, paper)
    reasons != reasons_to_refuse(now, paper)
      or (reasons.is_empty() and joint_code(was) != joint_code(now))
  })
}

// No two students get sheets with one name, or wraps that were held to other margins than hers.
pub proof fn no_share_can_be_mistaken(roster: Roster, shared: Design, paper: Paper) {
  claim if approve_class(roster, shared, paper) is some(found) {
    every i, one in found.shares {
      one.job.design.margins == shared.margins
        and one.job.paper == paper
        and every j, other in found.shares { i == j or one.pair.name != other.pair.name }
    }
  }
}

// Whatever else is in two lists, a pair that's in both gets the same wraps from each.
pub proof fn no_pair_changes_another(one: Roster, other: Roster, shared: Design, paper: Paper) {
  claim if approve_class(one, shared, paper) is some(before)
      and approve_class(other, shared, paper) is some(after) {
    every was in before.shares {
      every now in after.shares { was.pair != now.pair or was.job == now.job }
    }
  }
}
