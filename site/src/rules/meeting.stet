// What the secretary enters. Any of it may be blank or wrong while she works, so these types accept
// whatever she types, and the other rules decide what can be relied on.
import fields
import json { Json }
import time { Date }
import unicode
import ./appearance { is_empty_entry }
import ./constitution { Business, Constitution, Majority }
import ./reading { Reading }
import ./when { Minute, date_text }

pub type TrusteeId = distinct Int
pub type MotionId = distinct Int

pub table Attendance | label: Str {
  present            | "Present"
  apologies          | "Apologies"
  absent             | "Absent"
}

pub table Notice | label: Str {
  common         | "On the common date"
  own_date       | "On another date"
  not_given      | "None was given"
  waived         | "Waived notice"
}

pub table Vote | label: Str {
  in_favour    | "For"
  against      | "Against"
  abstained    | "Abstained"
}

pub table CastingVote | label: Str {
  in_favour           | "For"
  against             | "Against"
  unused              | "Not at all"
}

// A vote is entered name by name, or else as the totals of a show of hands or a ballot.
pub table Method | label: Str {
  by_name        | "By name"
  by_totals      | "Totals only"
}

pub type Hands = Int where 0 <= it <= 9999, "Enter a whole number from 0 to 9999."

pub data Totals {
  in_favour: Hands = 0,
  against: Hands = 0,
  abstained: Hands = 0,
  // Where something was typed that the form turned down. These are 0, but not known to be.
  unread: Set<Vote> = Set(),
}

// A spell out of the room, in the middle of the meeting.
pub data Break { went_out: Minute? = none, came_back: Minute? = none }

// The entries that limit when a trustee counts, and that set no limit if they're blank.
pub type Limit = term_end | arrived | left

pub data Trustee {
  key id: TrusteeId,
  name: Text = "",
  // A term includes its first and last days. One with no end runs on.
  term_start: Date? = none,
  term_end: Date? = none,
  attendance: Attendance? = none,
  // These are none for someone who was there from the opening, or until the close.
  arrived: Minute? = none,
  left: Minute? = none,
  breaks: List<Break> = [],
  // Where something was typed that the form turned down. These are none, but not known to be blank.
  unread: Set<Limit> = Set(),
  notice: Notice = :common,
  // This is read only if they had a date of their own.
  notice_date: Reading<Date> = :blank,
}

pub data Motion {
  key id: MotionId,
  title: Text = "",
  wording: Text = "",
  proposer: TrusteeId? = none,
  seconder: TrusteeId? = none,
  voted_at: Minute? = none,
  majority: Majority = :simple,
  business: Business? = none,
  was_named_in_notice: Bool = false,
  // Who has a personal interest in this motion, and what it is.
  interests: Map<TrusteeId, Text> = Map(),
  // Only the chosen method's entries are read. The other's are kept, in case she switches back.
  method: Method = :by_name,
  votes: Map<TrusteeId, Vote> = Map(),
  totals: Totals = Totals {},
  // This is kept whatever else changes, but is read only while there's a tie for the chair to
  // settle.
  casting_vote: CastingVote? = none,
}

pub data Meeting {
  church: Text = "",
  place: Text = "",
  date: Date? = none,
  opened: Minute? = none,
  closed: Minute? = none,
  chair: TrusteeId? = none,
  secretary: Text = "",
  constitution: Constitution = Constitution {},
  notice_date: Reading<Date> = :blank,
  trustees: List<Trustee> = [],
  // A name that's typed but not yet added. It's a doubt, as a missing trustee can lower the quorum.
  new_trustee: Text = "",
  motions: List<Motion> = [],
}

// Two trustees with one id would share one vote. So only this kind of meeting is filed or changed.
pub type Numbered = Meeting where it.has_distinct_ids()

pub Meeting is Json
pub Trustee is fields.Fields

pub fn Break.is_complete(self) -> Bool {
  @went_out is some(went_out) and @came_back is some(came_back) and went_out <= came_back
}

pub fn Break.surrounds(self, minute: Minute) -> Bool {
  @went_out is some(went_out) and @came_back is some(came_back) and went_out < minute < came_back
}

pub fn Break.touches(self, minute: Minute) -> Bool { @went_out == minute or @came_back == minute }

pub fn Trustee.enter_term_end(edit self, reading: Reading<Date>) {
  claim @term_end == reading.value() and @unread.has(:term_end) == (reading is :unread)

  @term_end = reading.value()
  mark(edit @unread, :term_end, reading is :unread)
}

pub fn Trustee.enter_arrival(edit self, reading: Reading<Minute>) {
  claim @arrived == reading.value() and @unread.has(:arrived) == (reading is :unread)

  @arrived = reading.value()
  mark(edit @unread, :arrived, reading is :unread)
}

pub fn Trustee.enter_departure(edit self, reading: Reading<Minute>) {
  claim @left == reading.value() and @unread.has(:left) == (reading is :unread)

  @left = reading.value()
  mark(edit @unread, :left, reading is :unread)
}

pub fn Totals.of(self, vote: Vote) -> Hands {
  match vote {
    :in_favour => @in_favour
    :against => @against
    :abstained => @abstained
  }
}

pub fn Totals.known(self, vote: Vote) -> Hands? {
  if @unread.has(vote) { none } else { @of(vote) }
}

pub fn Totals.enter(edit self, vote: Vote, reading: Reading<Int>) {
  claim match reading {
    :blank => @of(vote) == 0 and not @unread.has(vote)
    :given(number) if 0 <= number <= 9999 => @of(vote) == number and not @unread.has(vote)
    else => @unread.has(vote)
  }

  claim every other: Vote {
    other == vote or (@of(other) == old @of(other) and @unread.has(other) == old @unread.has(other))
  }

  hands: Hands? = match reading {
    :blank => 0
    :unread => none
    :given(number) => Hands.of(number)
  }

  match vote {
    :in_favour => @in_favour = hands else 0
    :against => @against = hands else 0
    :abstained => @abstained = hands else 0
  }

  mark(edit @unread, vote, hands is none)
}

fn mark<T: Key + Copy>(edit unread: Set<T>, entry: T, is_unread: Bool) {
  from entry

  if is_unread { _ = unread.add(entry) } else { _ = unread.swap_remove(entry) }
}

pub fn Meeting.has_distinct_ids(self) -> Bool {
  claim result == (@trustees.all_distinct(it => it.id) and @motions.all_distinct(it => it.id))

  Set.of(@trustees.map(it => it.id)).size == @trustees.size
    and Set.of(@motions.map(it => it.id)).size == @motions.size
}

pub fn Meeting.trustee(self, id: TrusteeId) -> read Trustee? {
  @trustees.first_where(it => it.id == id)
}

pub fn Meeting.name_of(self, id: TrusteeId) -> Text {
  trustee = @trustee(id) else return "A removed trustee"
  trustee.shown_name()
}

// Someone whose term began after the common date may never have been sent that notice.
pub fn Meeting.missed_common_notice(self, trustee: Trustee) -> Bool {
  trustee.notice == :common
    and @notice_date is :given(sent)
    and trustee.term_start is some(start)
    and sent < start
}

// The date that's entered for a trustee's notice. It's blank if they had none, or waived it.
pub fn Meeting.notice_to(self, trustee: Trustee) -> Reading<Date> {
  match trustee.notice {
    :common => @notice_date
    :own_date => trustee.notice_date
    :not_given | :waived => :blank
  }
}

pub fn Meeting.dateline(self) -> Text {
  day = @date.map(it => date_text(it)) else "No date yet"
  if is_empty_entry(@place) { day } else { "{day} · {unicode.trim(@place)}" }
}

pub fn Meeting.shown_church(self) -> Str {
  if is_empty_entry(@church) { "A new record" } else { unicode.trim(@church) }
}

pub fn Motion.set_vote(edit self, id: TrusteeId, vote: Vote?) {
  if vote is some(cast) { @votes[id] = cast } else { _ = @votes.swap_remove(id) }
}

pub fn Motion.set_interest(edit self, id: TrusteeId, is_interested: Bool) {
  if is_interested { @interests[id] = "" } else { _ = @interests.swap_remove(id) }
}

pub fn Motion.shown_title(self) -> Str {
  if is_empty_entry(@title) { "Untitled motion" } else { unicode.trim(@title) }
}

pub fn Trustee.shown_name(self) -> Str {
  if is_empty_entry(@name) { "Unnamed trustee" } else { unicode.trim(@name) }
}
