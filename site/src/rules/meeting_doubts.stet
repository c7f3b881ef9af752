// The doubts that hold up every motion (see doubt.stet). They're about the meeting as a whole, and
// its trustees.
import time { Date }
import ./appearance { is_empty_entry, name_key }
import ./doubt { Doubt }
import ./field { Field, MeetingEntry }
import ./meeting { Meeting, Trustee, TrusteeId }
import ./seats { office_on }
import ./settled {
  attendance_is_settled, break_is_settled, breaks_are_apart, details_are_settled, is_during,
  meeting_is_settled, term_is_settled, times_are_settled,
}
import ./when { Minute, date_text, time_text }

// A term that seems to be longer than this has a slip in its year, such as 0026 for 2026.
const longest_term_in_years = 100

// So has one that seems to begin later than this, such as 2042 for 2024. It would lower the quorum.
const most_days_until_term = 365

pub fn meeting_doubts(meeting: Meeting, today: Date) -> List<Doubt> {
  claim result.is_empty() == meeting_is_settled(meeting, today)

  var doubts = missing_entries(meeting) + conflicts(meeting, today)
  names = meeting.trustees.map(it => name_key(it.name))
  for index, trustee in meeting.trustees {
    invariant doubts.is_empty()
      == (details_are_settled(meeting, today)
        and every at in 0..index { settled.trustee_is_settled(meeting, at) })

    namesake = names[..index].find(names[index]).map(at => meeting.trustees[at].id)
    if name_doubt(trustee, namesake) is some(doubt) { doubts.push(doubt) }
    if term_doubt(meeting.date, trustee) is some(doubt) { doubts.push(doubt) }
    doubts.append(attendance_doubts(meeting, trustee))
  }

  doubts
}

fn missing_entries(meeting: Meeting) -> List<Doubt> {
  rules = meeting.constitution
  needed: List<(MeetingEntry, Bool, Str)> = [
    (:church, is_empty_entry(meeting.church), "The church isn’t named."),
    (:place, is_empty_entry(meeting.place), "The meeting has no place."),
    (:date, meeting.date is none, "The meeting has no date."),
    (:opened, meeting.opened is none, "There’s no opening time."),
    (:closed, meeting.closed is none, "There’s no closing time."),
    (:secretary, is_empty_entry(meeting.secretary), "The secretary isn’t named."),
    (:source, is_empty_entry(rules.source), "The rules have no source."),
    (:minimum, (rules.minimum else 0) < 1, "The quorum needs a number, of at least 1."),
    (:new_trustee, meeting.trustees.is_empty(), "No trustees are listed."),
    (:new_trustee, not is_empty_entry(meeting.new_trustee), "A name is waiting to be added."),
  ]

  needed.filter_map(((entry, is_missing, text)) => if is_missing {
    Doubt(text, :meeting(entry))
  } else {
    none
  })
}

fn conflicts(meeting: Meeting, today: Date) -> List<Doubt> {
  var doubts = List<Doubt>()
  if meeting.date is some(date) and today < date {
    doubts.push(
      Doubt("The meeting is dated {date_text(date)}, which hasn’t come yet.", :meeting(:date))
    )
  }

  if is_before(meeting.closed, meeting.opened) {
    doubts.push(
      Doubt("The meeting closes before it opens.", :meeting(:closed), other: :meeting(:opened))
    )
  }

  if meeting.chair is some(id)
      and meeting.trustee(id) is some(chair)
      and chair.attendance is some(:apologies | :absent) {
    text = "{chair.shown_name()} is in the chair, but is marked as away."
    doubts.push(Doubt(text, :meeting(:chair), other: :trustee(id, :attendance)))
  }

  doubts
}

// Someone who's listed twice would be counted twice. `namesake` is an earlier one of this name.
fn name_doubt(trustee: Trustee, namesake: TrusteeId?) -> Doubt? {
  field = Field.trustee(trustee.id, :name)
  if is_empty_entry(trustee.name) { return Doubt("A trustee has no name.", field) }

  first = try namesake
  Doubt("{trustee.shown_name()} is listed twice.", field, other: :trustee(first, :name))
}

fn term_doubt(date: Date?, trustee: Trustee) -> Doubt? {
  claim (result is none) == term_is_settled(date, trustee)

  name = trustee.shown_name()
  start_field = Field.trustee(trustee.id, :term_start)
  start = trustee.term_start else return Doubt("{name}’s term has no start.", start_field)
  if trustee.unread.has(:term_end) {
    return Doubt(
      "{name}’s last day in office couldn’t be read.",
      :trustee(trustee.id, :term_end),
      advice: :whole_date,
    )
  }

  if date is some(day) and start.day_number() - day.day_number() > most_days_until_term {
    return Doubt(
      "{name}’s term starts on {date_text(start)}, more than {most_days_until_term} days after the meeting.",
      start_field,
      other: :meeting(:date),
    )
  }

  if trustee.term_end is some(end) and end < start {
    return Doubt(
      "{name}’s term ends before it starts.",
      :trustee(trustee.id, :term_end),
      other: start_field,
    )
  }

  if (try date).year - start.year <= longest_term_in_years { return none }
  Doubt("{name}’s term starts in the year {start.year}.", start_field, other: :meeting(:date))
}

// Someone who's out of office isn't expected, so needn't be marked as away.
pub fn is_unmarked(date: Date?, trustee: Trustee) -> Bool {
  trustee.attendance is none and office_on(date, trustee) is :in_office | :unknown
}

fn attendance_doubts(meeting: Meeting, trustee: Trustee) -> List<Doubt> {
  claim result.is_empty() == attendance_is_settled(meeting, trustee)

  if trustee.attendance == :present { return movement_doubts(meeting, trustee) }
  if not is_unmarked(meeting.date, trustee) { return [] }
  [
    Doubt(
      "{trustee.shown_name()} isn’t marked as present or away.",
      :trustee(trustee.id, :attendance),
    ),
  ]
}

fn movement_doubts(meeting: Meeting, trustee: Trustee) -> List<Doubt> {
  claim result.is_empty() == times_are_settled(meeting, trustee)

  name = trustee.shown_name()
  (arrived, left) = (Field.trustee(trustee.id, :arrived), Field.trustee(trustee.id, :left))
  var doubts = outside_meeting(meeting, "{name} arrives", trustee.arrived, arrived)
    + outside_meeting(meeting, "{name} leaves", trustee.left, left)
  if trustee.unread.has(:arrived) {
    doubts.push(Doubt("{name}’s time of arrival couldn’t be read.", arrived, advice: :whole_time))
  }

  if trustee.unread.has(:left) {
    doubts.push(Doubt("{name}’s time of leaving couldn’t be read.", left, advice: :whole_time))
  }

  if is_before(trustee.left, trustee.arrived) {
    doubts.push(Doubt("{name} leaves before arriving.", left, other: arrived))
  }

  for index, _ in trustee.breaks { doubts.append(break_doubts(meeting, trustee, index)) }
  if overlap_doubt(trustee) is some(doubt) { doubts.push(doubt) }
  doubts
}

// Breaks may be entered in any order, and one may begin in the minute that another ends.
fn overlap_doubt(trustee: Trustee) -> Doubt? {
  claim (result is none) == breaks_are_apart(trustee)

  for index, spell in trustee.breaks {
    earlier = trustee.breaks[..index].find_where(
      it => is_before(spell.went_out, it.came_back) and is_before(it.went_out, spell.came_back)
    ) else continue
    return Doubt(
      "{trustee.shown_name()} has two breaks that overlap.",
      :spell(trustee.id, index, :went_out),
      other: :spell(trustee.id, earlier, :went_out),
    )
  }

  none
}

fn break_doubts(meeting: Meeting, trustee: Trustee, index: Size) -> List<Doubt> {
  claim result.is_empty() == break_is_settled(meeting, trustee, trustee.breaks[index])

  (name, id, spell) = (trustee.shown_name(), trustee.id, trustee.breaks[index])
  (out, back) = (Field.spell(id, index, :went_out), Field.spell(id, index, :came_back))
  if spell.went_out is none {
    return [Doubt("{name} steps out, but no time is given.", out)]
  }

  if spell.came_back is none {
    return [Doubt("{name} steps out, but has no time of return.", back)]
  }

  if not spell.is_complete() {
    return [Doubt("{name} comes back before stepping out.", back, other: out)]
  }

  if is_before(spell.went_out, trustee.arrived) {
    return [Doubt("{name} steps out before arriving.", out, other: :trustee(id, :arrived))]
  }

  if is_before(trustee.left, spell.came_back) {
    return [Doubt("{name} comes back after leaving for good.", back, other: :trustee(id, :left))]
  }

  outside_meeting(meeting, "{name} steps out", spell.went_out, out)
    + outside_meeting(meeting, "{name} comes back", spell.came_back, back)
}

// A time outside the meeting is most often am in place of pm, which would change who counts.
pub fn outside_meeting(meeting: Meeting, event: Str, time: Minute?, field: Field) -> List<Doubt> {
  claim result.is_empty() == is_during(meeting, time)

  minute = time else return []

  // If the meeting's own times are backwards, that's the doubt to settle first.
  if is_before(meeting.closed, meeting.opened) { return [] }
  if is_before(minute, meeting.opened) {
    return [
      Doubt(
        "{event} at {time_text(minute)}, before the meeting opens.",
        field,
        other: :meeting(:opened),
      ),
    ]
  }

  if is_before(meeting.closed, minute) {
    return [
      Doubt(
        "{event} at {time_text(minute)}, after the meeting closes.",
        field,
        other: :meeting(:closed),
      ),
    ]
  }

  []
}

fn is_before(first: Minute?, second: Minute?) -> Bool {
  first is some(earlier) and second is some(later) and earlier < later
}
