// The meeting that's open, all that follows from it, and the ways to change it. A screen's changes
// go through `change`, which makes them steps to undo. Those and Undo and Redo all end in `save`.
import browser
import ./desk/device_clock
import ./desk/history
import ./desk/shelf
import ./rules/doubt_groups { group_business_doubts }
import ./rules/edits
import ./rules/extract { issue_all }
import ./rules/field { Field }
import ./rules/meeting { Meeting, Motion, MotionId, Numbered, Trustee, TrusteeId }
import ./rules/meeting_doubts { meeting_doubts }
import ./rules/verdict { judge_all }

// A press takes the focus from a box as it begins, and only becomes a click as it ends. The box's
// entry is recorded at once, but showing its effects would move the control that's being pressed.
// So the page goes on showing the meeting as it was, until the click is over.
data Still { meeting: Meeting, box: Field }

var is_pressing = false
var still: Still? = none

// This is what the page shows. Whatever acts on the meeting at a click needs `shelf.open.meeting`.
pub live meeting = @still?.meeting else shelf.open.meeting
pub live box_being_left = @still?.box

pub live verdicts = judge_all(@meeting, device_clock.now)
pub live extracts = issue_all(@meeting, device_clock.now)
pub live doubts_of_meeting = meeting_doubts(@meeting, device_clock.now.day)
pub live doubts_of_business = group_business_doubts(@meeting, @verdicts)

pub live doubts = @doubts_of_meeting
  + @doubts_of_business.flat_map(group => group.doubts)
  + @verdicts.flat_map(verdict => verdict.motion_doubts)

pub fn change(make_change: pure fn(edit Numbered)) {
  // The timer is late if the device has been asleep, and this change may be the time of a vote.
  device_clock.catch_up()

  before = copy shelf.open.meeting
  save(make_change)
  if shelf.open.meeting != before { history.record(before) }
}

pub fn change_trustee(id: TrusteeId, make_change: pure fn(edit Trustee)) {
  change(meeting => edits.change_trustee(edit meeting, id, make_change))
}

pub fn change_motion(id: MotionId, make_change: pure fn(edit Motion)) {
  change(meeting => edits.change_motion(edit meeting, id, make_change))
}

pub fn undo() {
  if history.step_back(shelf.open.meeting) is some(earlier) { save(it => it = earlier) }
}

pub fn redo() {
  if history.step_forward(shelf.open.meeting) is some(later) { save(it => it = later) }
}

fn save(make_change: pure fn(edit Numbered)) {
  @still = none
  shelf.change_open_meeting(make_change)
}

pub fn turn_to(id: Int) {
  @still = none
  shelf.move_bookmark(id)
}

pub fn file_meeting(meeting: Numbered, is_example: Bool = false) {
  turn_to(shelf.add_meeting(meeting, is_example))
}

// This is for any change that a box may send as it loses the focus.
pub fn leave_box(box: Field, make_change: fn()) {
  shown = copy @meeting
  make_change()
  if @is_pressing { @still = Still { meeting: shown, box } }
}

// A tap sends a mouse's events too, and that's when it moves the focus.
pub fn watch_presses() {
  window.on_mousedown(_ => @is_pressing = true, capture: true)
  window.on_mouseup(_ => @is_pressing = false, capture: true)

  // A press that opens a menu of the browser's, or begins a drag, may have no mouseup.
  window.on_mousemove(event => if event.buttons == 0 { @is_pressing = false }, capture: true)
  window.on_keydown(_ => @is_pressing = false, capture: true)
}

task show_what_was_entered {
  run while @still is not none and not @is_pressing

  // The click comes straight after the mouseup, and before any timer.
  await sleep(0ms)
  @still = none
}
