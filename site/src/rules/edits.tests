import ./example { hall_meeting }
import ./record_file

test "removing a trustee leaves no mention of them, and nobody else's vote is touched" {
  before = hall_meeting()
  id = before.trustees[each(0..9)].id
  var meeting: Numbered = hall_meeting()
  remove_trustee(edit meeting, id)

  // A file is refused if it mentions anyone who isn't listed.
  expect meeting.trustees.size == 8 and record_file.read(record_file.write(meeting)) == meeting
  for index, motion in before.motions {
    expect motion.votes.all(
      (voter, vote) => voter == id or meeting.motions[index].votes.get(voter) == vote
    )
  }
}
