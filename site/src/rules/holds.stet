// Several motions may share a doubt. This lists each one once, with the motions that it holds up.
import ./business_doubts { standing_doubts }
import ./field { Doubt }
import ./meeting { Meeting }
import ./verdict { Verdict }

pub data Hold { numbers: List<Int>, doubts: List<Doubt> }

pub fn holds_on(meeting: Meeting, verdicts: [Verdict]) -> List<Hold> {
  var held_by = Map<Doubt, List<Int>>()
  for verdict in verdicts {
    for doubt in verdict.shared_doubts { held_by.get_or_insert(doubt, []).push(verdict.number) }
  }

  for doubt in standing_doubts(meeting) {
    if not held_by.has(doubt) { held_by[doubt] = [] }
  }

  var groups = Map<List<Int>, List<Doubt>>()
  for doubt, numbers in held_by { groups.get_or_insert(numbers, []).push(doubt) }
  groups.map((numbers, doubts) => Hold { numbers, doubts })
}
