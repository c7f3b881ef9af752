import ./any_meeting { Sketch }
import ./example { hall_meeting, margaret }

expect read(write(hall_meeting())) == hall_meeting()
expect read(each("", "[]", `{}`, `{"kind":"shopping","meeting":{}}`)) is none

test "a meeting reads back as it was written" (sketch: Sketch) {
  expect read(write(sketch.meeting())) == sketch.meeting()
}

test "an entry that couldn't be read is still unread in a copy" {
  var meeting = hall_meeting()
  meeting.trustees[0].enter_departure(:unread)
  meeting.motions[0].totals.enter(:against, :unread)
  expect meeting != hall_meeting() and read(write(meeting)) == meeting
}

test "a file whose ids have been tampered with is refused" {
  var meeting = hall_meeting()
  match each(0..4) {
    0 => meeting.trustees[8].id = margaret
    1 => meeting.motions[1].id = meeting.motions[0].id
    2 => meeting.motions[0].votes[TrusteeId(10)] = :in_favour
    else => meeting.chair = TrusteeId(10)
  }

  expect read(write(meeting)) is none
}
