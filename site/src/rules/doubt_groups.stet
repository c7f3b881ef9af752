// Several motions may have the same business doubt. This lists each one once, with the motions that
// it holds up.
import ./business_doubts { always_listed }
import ./doubt { Doubt }
import ./meeting { Meeting }
import ./verdict { Verdict }

// `held_up` has the motions' numbers, and may be empty.
pub data DoubtGroup { held_up: List<Int>, doubts: List<Doubt> }

pub fn group_business_doubts(meeting: Meeting, verdicts: [Verdict]) -> List<DoubtGroup> {
  var held_by = Map<Doubt, List<Int>>()
  for verdict in verdicts {
    for doubt in verdict.business_doubts { held_by.get_or_insert(doubt, []).push(verdict.number) }
  }

  for doubt in always_listed(meeting) {
    if not held_by.has(doubt) { held_by[doubt] = [] }
  }

  var groups = Map<List<Int>, List<Doubt>>()
  for doubt, held_up in held_by { groups.get_or_insert(held_up, []).push(doubt) }
  groups.map((held_up, doubts) => DoubtGroup { held_up, doubts })
}
