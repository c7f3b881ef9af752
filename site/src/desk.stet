// The meeting that's open, all that follows from it, and the ways to change it. A screen's changes
// go through `change`, which makes them steps to undo. Those and Undo and Redo all end in `save`.
import ./desk/device_clock
import ./desk/history
import ./desk/press
import ./desk/shelf
import ./rules/doubt_groups { group_business_doubts }
import ./rules/edits
import ./rules/extract { issue_all }
import ./rules/meeting { Motion, MotionId, Numbered, Trustee, TrusteeId }
import ./rules/meeting_doubts { meeting_doubts }
import ./rules/verdict { judge_all }

// The meeting with every entry so far. Use this one to act on, as when saving a copy.
pub live latest = shelf.open.meeting

// The meeting to draw. During a press it lacks the last entry (see desk/press.stet), and so does
// everything below that's worked out from it.
pub live shown = press.held_meeting else @latest

pub live verdicts = judge_all(@shown, device_clock.now)
pub live extracts = issue_all(@shown, device_clock.now)
pub live doubts_of_meeting = meeting_doubts(@shown, device_clock.now.day)
pub live doubts_of_business = group_business_doubts(@shown, @verdicts)

pub live doubts = @doubts_of_meeting
  + @doubts_of_business.flat_map(group => group.doubts)
  + @verdicts.flat_map(verdict => verdict.motion_doubts)

pub fn change(make_change: pure fn(edit Numbered)) {
  // The timer is late if the device has been asleep, and this change may be the time of a vote.
  device_clock.catch_up()

  before = copy @latest
  save(make_change)
  if @latest != before { history.record(before) }
}

pub fn change_trustee(id: TrusteeId, make_change: pure fn(edit Trustee)) {
  change(meeting => edits.change_trustee(edit meeting, id, make_change))
}

pub fn change_motion(id: MotionId, make_change: pure fn(edit Motion)) {
  change(meeting => edits.change_motion(edit meeting, id, make_change))
}

pub fn undo() {
  if history.step_back(@latest) is some(earlier) { save(it => it = earlier) }
}

pub fn redo() {
  if history.step_forward(@latest) is some(later) { save(it => it = later) }
}

fn save(make_change: pure fn(edit Numbered)) {
  press.let_go()
  shelf.change_open_meeting(make_change)
}

pub fn turn_to(id: Int) {
  press.let_go()
  shelf.move_bookmark(id)
}

pub fn file_meeting(meeting: Numbered, is_example: Bool = false) {
  turn_to(shelf.add_meeting(meeting, is_example))
}
