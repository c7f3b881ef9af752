// The phrases that extracts, the workings, the full record and the list of doubts have in common.
// Changing one that an extract uses changes the references of papers that may have been signed.
import ./count { Hurdle, Tally }
import ./meeting { Meeting, Motion, Vote }
import ./seats { Seat }

pub fn listed(all: [Text]) -> Text {
  if all.size < 2 { return all.join("") }
  "{all[..all.size - 1].join(", ")} and {all[all.size - 1]}"
}

pub fn names(seats: [Seat]) -> Text { listed(seats.map(seat => Text(seat.trustee.shown_name()))) }

pub fn movers_clause(meeting: Meeting, motion: Motion) -> Text? {
  match (motion.proposer, motion.seconder) {
    (some(first), some(second)) =>
      "Proposed by {meeting.name_of(first)} and seconded by {meeting.name_of(second)}."
    (some(first), none) => "Proposed by {meeting.name_of(first)}."
    (none, some(second)) => "Seconded by {meeting.name_of(second)}."
    (none, none) => none
  }
}

// Who voted each way. This is none if no names were taken.
pub fn roll_call(motion: Motion, seats: [Seat]) -> Text? {
  if motion.method != :by_name { return none }
  var sides = List<Text>()
  for vote in Vote.all {
    voters = seats.filter(seat => seat.counts() and seat.vote == vote)
    if not voters.is_empty() { sides.push("{vote.label}: {names(voters)}.") }
  }

  if sides.is_empty() { none } else { sides.join(" ") }
}

pub fn tally_text(tally: Tally) -> Text {
  "{tally.in_favour} for, {tally.against} against and {tally.abstained} abstaining"
}

pub fn hurdle_text(hurdle: Hurdle, tally: Tally) -> Text {
  casting = if hurdle.is_met_by_casting_vote { " and the chair’s casting vote" } else { "" }
  "needed {hurdle.needed} in favour, being {hurdle.rule()} ({hurdle.whole}), and had {tally.in_favour}{casting}"
}
