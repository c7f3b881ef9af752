// The workings are given for motions that fail or are in doubt too, which no extract's test sees.
import ./any_meeting { places, strict_sketch, weeks_later }
import ./verdict { judge_all }

test "the workings report just the notice and the waivers of those in office, however few" {
  var seen = Set<(Bool, Bool)>()
  for seed in 0..1000 {
    var sketch = strict_sketch(seed)
    for place in 0..seed % 7 { sketch.people[place].term = :ended_yesterday }
    owed = places().filter(it => sketch.people[it].serves()).map(it => sketch.deed.notices[it])
    (was_waived, was_given) = (owed.has(:waived), owed.any(it => it != :waived))

    meeting = sketch.meeting()
    for verdict in judge_all(meeting, weeks_later) {
      if verdict.outcome == :in_doubt { continue }
      notice = findings(meeting, verdict).first_where(it => it.topic == "Notice") else continue
      expect notice.text.contains("waived notice") == was_waived
      expect notice.text.contains("was given notice") == was_given
      expect notice.text.contains("nobody was owed notice") == owed.is_empty()
      _ = seen.add((was_waived, was_given))
    }
  }

  expect seen.size == 4
}
