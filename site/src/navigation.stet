// Which part of the record is showing.
import ./rules/meeting { MotionId }

pub table Part | label: Str {
  overview     | "Overview"
  details      | "Meeting & rules"
  trustees     | "Trustees"
  attendance   | "Attendance"
  motions      | "Motions"
}

pub var part = Part.overview
pub var motion: MotionId? = none

pub fn show(next: Part) { @part = next }

pub fn show_motion(id: MotionId) { (@part, @motion) = (:motions, id) }
