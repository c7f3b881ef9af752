// A trustee's term and movements, in the words of the full record.
import ./meeting { Trustee }
import ./when { Minute, date_text, time_text }

pub fn term_text(trustee: Trustee) -> Text {
  start = trustee.term_start.map(it => date_text(it)) else "a date not entered"
  if trustee.unread.has(:term_end) { return "From {start} to a date that couldn’t be read" }
  end = trustee.term_end else return "From {start}"
  "From {start} to {date_text(end)}"
}

pub fn attendance_text(trustee: Trustee) -> Text {
  attendance = trustee.attendance else return "Not marked"
  if attendance != :present { return attendance.label }

  var moves = List<Text>()
  if trustee.unread.has(:arrived) { moves.push("arrived at a time that couldn’t be read") }
  if trustee.arrived is some(minute) { moves.push("arrived at {time_text(minute)}") }
  for spell in trustee.breaks.sorted_by(it => it.went_out else 0) {
    moves.push("out from {time_or_gap(spell.went_out)} to {time_or_gap(spell.came_back)}")
  }

  if trustee.unread.has(:left) { moves.push("left at a time that couldn’t be read") }
  if trustee.left is some(minute) { moves.push("left at {time_text(minute)}") }
  if moves.is_empty() { "Present throughout" } else { "Present; {moves.join("; ")}" }
}

pub fn time_or_gap(time: Minute?) -> Text {
  time.map(it => time_text(it)) else "a time not entered"
}
