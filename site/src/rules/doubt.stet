// A doubt is something that a careful reader would query. There are three kinds, which differ in
// what they hold up, and the code always calls them meeting, business and motion doubts.
//
// - `meeting_doubts` hold up every motion. They're about the meeting and its trustees.
// - `business_doubts` hold up every motion of one kind of business, ordinary or property. They're
//   about notice and the rules for property. Both kinds of business may have the same doubt, and it
//   may have no motion to hold up, so doubt_groups.stet sorts them out for showing.
// - `motion_doubts` hold up one motion.
//
// Each kind is raised in the file of that name. `judge` decides a motion only if it has none of the
// three.
import ./field { Field }

// What the secretary should do about a doubt. It's for her alone, so it's never printed.
pub table Advice | words: Str {
  breach         | "If that is what happened, leave it as it is. This motion gets no extract, and can be put again."
  bad_notice     | "If that is what happened, leave it as it is. The motion can be put again at a properly called meeting."
  own_notice     | "Enter the date when they had notice, that none was given, or that they waived it."
  whole_time     | "Type the whole time: the hour, the minutes and any am or pm, as in 8:30 pm."
  whole_date     | "Type the whole date: a day that the month has, the month and a four-digit year."
  whole_number   | "Type a whole number from 0 to 9999, in digits."
  headcount      | "Type a whole number of at least 1, in digits."
  clear_days     | "Type a whole number from 1 to 365, in digits."
}

// Where two entries disagree, either may be the wrong one, so the doubt names both.
pub data Doubt { text: Text, field: Field, other: Field? = none, advice: Advice? = none }

pub fn Doubt.new(text: Str, field: Field, other: Field? = none, advice: Advice? = none) -> Doubt {
  Doubt { text, field, other, advice }
}
