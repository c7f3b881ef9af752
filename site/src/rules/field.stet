// Every entry on the form has a name here, so that a doubt can't be raised without saying where.
import ./meeting { Meeting, MotionId, TrusteeId, Vote }

pub table MeetingEntry | label: Str {
  church               | "Church"
  place                | "Place"
  date                 | "Date"
  opened               | "Opened at"
  closed               | "Closed at"
  chair                | "In the chair"
  secretary            | "Secretary"
  source               | "Where the rules are written"
  minimum              | "Fewest who may decide"
  new_trustee          | "Add a trustee"
  property_source      | "Where the rules for property are written"
  property_minimum     | "Fewest who may decide on property"
  period               | "Clear days’ notice"
  property_period      | "Clear days’ notice for property"
  notice_date          | "Date of notice"
}

pub table TrusteeEntry | label: Str {
  name                 | "name"
  term_start           | "first day in office"
  term_end             | "last day in office"
  attendance           | "attendance"
  arrived              | "arrived at"
  left                 | "left at"
  notice               | "notice"
  notice_date          | "date of notice"
}

pub table BreakEntry | label: Str {
  went_out           | "stepped out at"
  came_back          | "came back at"
}

pub table MotionEntry | label: Str {
  title               | "Title"
  wording             | "Exact wording"
  business            | "Kind of business"
  named               | "The notice named this business"
  proposer            | "Proposed by"
  seconder            | "Seconded by"
  voted_at            | "Time of the vote"
  in_favour           | "Votes for"
  against             | "Votes against"
  abstained           | "Abstentions"
  casting_vote        | "How the chair used the casting vote"
}

pub table total_entry(vote: Vote) -> MotionEntry {
  :in_favour => :in_favour
  :against   => :against
  :abstained => :abstained
}

pub type SeatEntry = interest | vote

pub type Field =
  | meeting(MeetingEntry)
  | trustee(TrusteeId, TrusteeEntry)
  | spell(TrusteeId, Size, BreakEntry)
  | motion(MotionId, MotionEntry)
  | seat(MotionId, TrusteeId, SeatEntry)

pub fn Field.id(self) -> HtmlName {
  match self {
    :meeting(entry) => "meeting-{entry.name}"
    :trustee(id, entry) => "trustee-{Int(id)}-{entry.name}"
    :spell(id, index, entry) => "break-{Int(id)}-{index}-{entry.name}"
    :motion(id, entry) => "motion-{Int(id)}-{entry.name}"
    :seat(motion, id, entry) => "seat-{Int(motion)}-{Int(id)}-{entry.name}"
  }
}

pub fn Field.label(self, meeting: Meeting) -> Text {
  match self {
    :meeting(entry) => entry.label
    :trustee(id, entry) => "{meeting.name_of(id)}: {entry.label}"
    :spell(id, 0, entry) => "{meeting.name_of(id)}: {entry.label}"
    :spell(id, index, entry) => "{meeting.name_of(id)}: {entry.label} (break {index + 1})"
    :motion(_, entry) => entry.label
    :seat(_, id, entry) => "{meeting.name_of(id)}: {entry.name}"
  }
}

// These are the boxes in which a blank has a meaning, such as that a trustee stayed to the close.
pub fn Field.is_optional(self) -> Bool {
  self is :meeting(:period | :property_period | :property_minimum | :notice_date)
    | :trustee(_, :term_end | :arrived | :left | :notice_date)
}

// Whether an optional entry is one that the form turned down. Some are saved as a Reading, and some
// as a value beside an `unread` set. The form asks here, and needn't know which.
pub fn Field.is_left_unread(self, meeting: Meeting) -> Bool {
  claim if result { @is_optional() }

  match self {
    :meeting(:period) => meeting.constitution.notice is :unread
    :meeting(:property_period) => meeting.constitution.property.notice is :unread
    :meeting(:property_minimum) => meeting.constitution.property.minimum is :unread
    :meeting(:notice_date) => meeting.notice_date is :unread
    :trustee(id, entry) if meeting.trustee(id) is some(trustee) => match entry {
      :term_end => trustee.unread.has(:term_end)
      :arrived => trustee.unread.has(:arrived)
      :left => trustee.unread.has(:left)
      :notice_date => trustee.notice_date is :unread
      :name | :term_start | :attendance | :notice => false
    }
    else => false
  }
}
