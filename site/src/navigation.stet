// Which part of the record is showing, and how to get to any field.
import ./rules/field { Field }
import ./rules/meeting { MotionId }

pub table Part | label: Str {
  overview     | "Overview"
  details      | "Meeting & rules"
  trustees     | "Trustees"
  notice       | "Notice"
  attendance   | "Attendance"
  motions      | "Motions"
  extracts     | "Extracts"
  record       | "Full record"
}

pub var part = Part.overview
pub var motion: MotionId? = none

pub fn show(next: Part) { @part = next }

pub fn show_motion(id: MotionId) { (@part, @motion) = (:motions, id) }

pub fn return_to(earlier: Part, open: MotionId?) { (@part, @motion) = (earlier, open) }

// These two are for a link far down one part, which should land at the top of another.
pub fn jump_to(next: Part) {
  show(next)
  Window.scroll_into_view("masthead")
}

pub fn jump_to_motion(id: MotionId) {
  @motion = id
  jump_to(:motions)
}

pub fn part_with(field: Field) -> Part {
  match field {
    :meeting(:new_trustee) | :trustee(_, :name | :term_start | :term_end) => :trustees
    :meeting(:notice_date) | :trustee(_, :notice | :notice_date) => :notice
    :meeting(_) => :details
    :trustee(_, _) | :spell(_, _, _) => :attendance
    :motion(_, _) | :seat(_, _, _) => :motions
  }
}

pub fn go_to(field: Field) {
  match field {
    :motion(id, _) | :seat(id, _, _) => show_motion(id)
    else => show(part_with(field))
  }

  focus(field)
}

pub fn focus(field: Field) { Window.focus("{field.id()}") }
