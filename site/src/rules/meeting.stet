// What the secretary enters. Any of it may be blank or wrong while she works, so these types accept
// whatever she types, and the other rules decide what can be relied on.
import time { Date }
import ./when { Minute }

pub type TrusteeId = distinct Int
pub type MotionId = distinct Int

pub type Attendance = present | apologies | absent
pub type Vote = in_favour | against | abstained

// A spell out of the room, in the middle of the meeting.
pub data Break { went_out: Minute? = none, came_back: Minute? = none }

pub data Trustee {
  key id: TrusteeId,
  name: Text = "",
  // A term includes its first and last days. One with no end runs on.
  term_start: Date? = none,
  term_end: Date? = none,
  attendance: Attendance? = none,
  // These are none for someone who was there from the opening, or until the close.
  arrived: Minute? = none,
  left: Minute? = none,
  breaks: List<Break> = [],
}

pub data Motion {
  key id: MotionId,
  title: Text = "",
  wording: Text = "",
  voted_at: Minute? = none,
  // Who has a personal interest in this motion, and what it is.
  interests: Map<TrusteeId, Text> = Map(),
  votes: Map<TrusteeId, Vote> = Map(),
}

pub data Meeting {
  church: Text = "",
  place: Text = "",
  date: Date? = none,
  opened: Minute? = none,
  closed: Minute? = none,
  chair: TrusteeId? = none,
  secretary: Text = "",
  trustees: List<Trustee> = [],
  motions: List<Motion> = [],
}

pub fn Break.is_complete(self) -> Bool {
  @went_out is some(went_out) and @came_back is some(came_back) and went_out <= came_back
}

pub fn Break.surrounds(self, minute: Minute) -> Bool {
  @went_out is some(went_out) and @came_back is some(came_back) and went_out < minute < came_back
}

pub fn Break.touches(self, minute: Minute) -> Bool { @went_out == minute or @came_back == minute }
