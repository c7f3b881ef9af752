// The steps that Undo and Redo go through. desk.stet saves the meetings that they bring back.
import extra/undo { History }
import ../navigation { Part }
import ../rules/field { Field }
import ../rules/meeting { Meeting, MotionId }

// A step remembers where its change was made, so that Undo can show what it has taken back.
data Step { meeting: Meeting, part: Part, motion: MotionId? }

var steps = History<Step>.new(max_steps: 200)

// The field that's sending a change just now, and the one that sent the last.
var typing: Field? = none
var last_typed: Field? = none

pub live can_undo = @steps.can_undo()
pub live can_redo = @steps.can_redo()

// This is told of each change, with the meeting as it was before.
pub fn record(before: Meeting) {
  if @typing is none or @typing != @last_typed { @steps.record(here(before)) }
  @last_typed = @typing
}

// A run of keystrokes in one field is undone as one step.
pub fn type_in(field: Field, make_change: fn()) {
  @typing = field
  make_change()
  @typing = none
}

// The run ends when the field is left, or a later slip there would be undone along with it.
pub fn end_typing() { @last_typed = none }

// These two show the step's part of the page, and return the meeting as it was there.
pub fn step_back(latest: Meeting) -> Meeting? {
  var step = here(latest)
  if @steps.undo(edit step) { return_to(step) } else { none }
}

pub fn step_forward(latest: Meeting) -> Meeting? {
  var step = here(latest)
  if @steps.redo(edit step) { return_to(step) } else { none }
}

pub fn forget() {
  @steps.clear()
  end_typing()
}

fn here(meeting: Meeting) -> Step {
  Step { meeting, part: navigation.part, motion: navigation.motion }
}

fn return_to(step: Step) -> Meeting {
  end_typing()
  navigation.return_to(step.part, step.motion)
  step.meeting
}
