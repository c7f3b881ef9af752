// The workings are given for motions that fail or are in doubt too, which no extract's test sees.
import ./any_meeting { close_sketch, places, strict_sketch, weeks_later }
import ./meeting { Totals, Vote }
import ./verdict { judge, judge_all }

test "the workings report just the notice and the waivers of those in office, however few" {
  var seen = Set<(Bool, Bool)>()
  for seed in 0..1000 {
    var sketch = strict_sketch(seed)
    for place in 0..seed % 7 { sketch.people[place].term = :ended_yesterday }
    owed = places().filter(it => sketch.people[it].serves()).map(it => sketch.deed.notices[it])
    (was_waived, was_given) = (owed.has(:waived), owed.any(it => it != :waived))

    meeting = sketch.meeting()
    for verdict in judge_all(meeting, weeks_later) {
      if verdict.outcome == :in_doubt { continue }
      notice = findings(meeting, verdict).first_where(it => it.topic == "Notice") else continue
      expect notice.text.contains("waived notice") == was_waived
      expect notice.text.contains("was given notice") == was_given
      expect notice.text.contains("nobody was owed notice") == owed.is_empty()
      _ = seen.add((was_waived, was_given))
    }
  }

  expect seen.size == 4
}

// All that's worked out and shown about the first motion's votes.
fn said_of(meeting: Meeting) -> List<Text> {
  verdict = judge(meeting, 0, weeks_later)
  verdict.motion_doubts.map(it => it.text)
    + findings(meeting, verdict).map(it => "{it.topic}. {it.text}")
    + [summary(verdict), "{verdict.count.votes_to_carry() else 0} to carry"]
}

// Anything that gave a sum, or compared one, would change with the totals that were read.
test "while a total is unread, nothing that's said depends on the others" (
  seed: Int,
  unread: Vote,
) {
  var meeting = close_sketch(seed).meeting()
  meeting.motions[0].method = :by_totals
  meeting.motions[0].totals.enter(unread, :unread)
  said = said_of(meeting)
  for hands in 0..=7 {
    meeting.motions[0].totals = Totals { in_favour: hands, against: hands, abstained: hands }
    meeting.motions[0].totals.enter(unread, :unread)
    expect said_of(meeting) == said
  }
}
