// Lays out the chart of who was in the room. Time runs from left to right, but it stands still for
// the width of a column at each vote, so that votes a minute apart never overlap.
import ./meeting { Meeting, Trustee }
import ./when { Minute }

// The meeting's length is drawn as wide as this many columns.
pub const columns_of_time = 7

pub data Scale { start: Minute, end: Minute, votes: List<Minute> }

// This is none until there are two different times to run between.
pub fn scale_of(meeting: Meeting) -> Scale? {
  votes = meeting.motions.filter_map(motion => motion.voted_at).sorted()
  times = [meeting.opened, meeting.closed].filter_map(it => it) + votes
  (start, end) = (try times.min(), try times.max())
  if start == end { return none }
  Scale { start, end, votes }
}

// How far across a time is, in percent. The minute of a vote is in the middle of its columns.
pub fn Scale.position(self, minute: Minute) -> F64 {
  @across(
    minute,
    F64(@votes.count(it => it < minute)) + F64(@votes.count(it => it == minute)) / 2.0,
  )
}

// The middle of a vote's column, where `rank` is its place among `votes`.
pub fn Scale.column(self, rank: Size) -> F64 { @across(@votes[rank], F64(rank) + 0.5) }

fn Scale.across(self, minute: Minute, columns_passed: F64) -> F64 {
  elapsed = F64(Int(minute).clamp(@start, @end) - @start) / F64(@end - @start)
  100.0 * (elapsed * F64(columns_of_time) + columns_passed) / F64(columns_of_time + @votes.size)
}

// The stretches that a trustee spent in the room, each from one percentage to another.
pub fn Scale.stretches(self, trustee: Trustee) -> List<(F64, F64)> {
  if trustee.attendance != :present { return [] }

  // With a time that's unread or missing, no stretch is certain.
  if trustee.unread.has(:arrived) or trustee.unread.has(:left) { return [] }

  last = trustee.left.map(it => @position(it)) else 100.0
  var from = trustee.arrived.map(it => @position(it)) else 0.0
  var stretches = List<(F64, F64)>()
  for spell in trustee.breaks.sorted_by(it => it.went_out else 0) {
    (some(went_out), some(came_back)) = (spell.went_out, spell.came_back) else return []
    if came_back < went_out { return [] }
    stretches.push((from, min(last, @position(went_out))))
    from = max(from, @position(came_back))
  }

  stretches.push((from, last))
  stretches.filter(((start, end)) => start < end)
}
