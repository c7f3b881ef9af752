// Every entry on the form has a name here, so that a doubt can't be raised without saying where.
import ./meeting { MotionId, TrusteeId }

pub type MeetingEntry =
  | church
  | place
  | date
  | opened
  | closed
  | chair
  | secretary
  | source
  | minimum
  | new_trustee

pub type TrusteeEntry = name | term_start | term_end | attendance | arrived | left
pub type BreakEntry = went_out | came_back

pub type MotionEntry =
  | title
  | wording
  | proposer
  | seconder
  | voted_at
  | in_favour
  | against
  | abstained

pub type SeatEntry = interest | vote

pub type Field =
  | meeting(MeetingEntry)
  | trustee(TrusteeId, TrusteeEntry)
  | spell(TrusteeId, Size, BreakEntry)
  | motion(MotionId, MotionEntry)
  | seat(MotionId, TrusteeId, SeatEntry)

// Something that a careful reader would query. Where two entries disagree, either may be the wrong
// one, so the doubt names both.
pub data Doubt { text: Text, field: Field, other: Field? = none }

pub fn Doubt.new(text: Str, field: Field, other: Field? = none) -> Doubt {
  Doubt { text, field, other }
}
