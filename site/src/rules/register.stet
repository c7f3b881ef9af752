// A trustee's term, notice and movements, in the words of the full record.
import ./meeting { Meeting, Trustee }
import ./seats { office_on }
import ./when { Minute, clear_days, date_text, days_text, time_text }

pub fn term_text(trustee: Trustee) -> Text {
  start = trustee.term_start.map(it => date_text(it)) else "a date not entered"
  if trustee.unread.has(:term_end) { return "From {start} to a date that couldn’t be read" }
  end = trustee.term_end else return "From {start}"
  "From {start} to {date_text(end)}"
}

pub fn notice_text(meeting: Meeting, trustee: Trustee) -> Text {
  if office_on(meeting.date, trustee) is :not_yet_appointed | :term_ended {
    return "Not owed notice"
  }

  if trustee.notice is :not_given | :waived { return trustee.notice.label }
  if meeting.missed_common_notice(trustee) { return "Not known: appointed after the common date" }

  match (meeting.notice_to(trustee), meeting.date) {
    (:given(sent), some(day)) => "{date_text(sent)} ({days_text(clear_days(sent, day))})"
    (:given(sent), none) => date_text(sent)
    (:unread, _) => "A date that couldn’t be read"
    (:blank, _) => "No date entered"
  }
}

pub fn attendance_text(trustee: Trustee) -> Text {
  attendance = trustee.attendance else return "Not marked"
  if attendance != :present { return attendance.label }

  var moves = List<Text>()
  if trustee.unread.has(:arrived) { moves.push("arrived at a time that couldn’t be read") }
  if trustee.arrived is some(minute) { moves.push("arrived at {time_text(minute)}") }
  for spell in trustee.breaks.sorted_by(it => it.went_out else 0) {
    moves.push("out from {time_or_gap(spell.went_out)} to {time_or_gap(spell.came_back)}")
  }

  if trustee.unread.has(:left) { moves.push("left at a time that couldn’t be read") }
  if trustee.left is some(minute) { moves.push("left at {time_text(minute)}") }
  if moves.is_empty() { "Present throughout" } else { "Present; {moves.join("; ")}" }
}

pub fn time_or_gap(time: Minute?) -> Text {
  time.map(it => time_text(it)) else "a time not entered"
}
