// Which part of the record is showing.

pub table Part | label: Str {
  overview     | "Overview"
  details      | "Meeting & rules"
  trustees     | "Trustees"
  attendance   | "Attendance"
}

pub var part = Part.overview

pub fn show(next: Part) { @part = next }
