import ./any_meeting { weeks_later }
import ./example { hall_meeting }
import ./verdict { judge_all }

test "the example has extracts for just the two motions that were carried" {
  extracts = issue_all(hall_meeting(), weeks_later)
  expect extracts.map(it => it.number) == [1, 2]
  expect extracts[1].left_out.map(it => it.trustee.name)
    == ["Helen Marsh", "Arthur Penrose", "Joan Whitlock"]
}

test "entries that make no sense are judged without a panic, and get no extract" (
  meeting: Meeting,
) {
  unnamed = Meeting { ..meeting, church: "" }
  expect judge_all(unnamed, weeks_later).all(verdict => verdict.outcome == :in_doubt)
  expect issue_all(unnamed, weeks_later).is_empty()
}
