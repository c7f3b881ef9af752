// An extract certifies one resolution. Only `issue` can make one, so these claims hold for every
// extract that the page is given to draw.
import time { Date }
import ./count { Tally }
import ./meeting { Meeting, Motion }
import ./promises { eligible_present, has_majority, has_quorum, held_office, is_eligible, votes_of }
import ./seats { Seat }
import ./verdict { judge }

pub type Extract {
  pub readonly meeting: Meeting,
  pub readonly motion: Motion,
  pub readonly number: Int,
  pub readonly counted: List<Seat>,
  pub readonly left_out: List<Seat>,
  pub readonly in_office: Size,
  pub readonly quorum: Int,
  pub readonly tally: Tally,
}
  // No extract is issued for a motion that failed.
  claim has_quorum(@meeting, @motion) and has_majority(@meeting, @motion)
  // Nobody who was absent, out of office or interested is counted, and nobody else is left out.
  claim every seat in @counted { is_eligible(@meeting, @motion, seat.trustee) }
  claim every seat in @left_out { not is_eligible(@meeting, @motion, seat.trustee) }
  claim @counted.size == eligible_present(@meeting, @motion)
  claim @counted.size + @left_out.size == @meeting.trustees.size
  // The quorum that's stated is the fewest that the church's rule allows.
  claim @in_office == @meeting.trustees.count(it => held_office(@meeting, it))
  claim @meeting.constitution.is_quorum(@quorum, @in_office)
  claim not @meeting.constitution.is_quorum(@quorum - 1, @in_office)
  // The votes are the ones that were entered, and add up exactly to those counted.
  claim @tally.in_favour == votes_of(@meeting, @motion, :in_favour)
  claim @tally.against == votes_of(@meeting, @motion, :against)
  claim @tally.in_favour + @tally.against + @tally.abstained == @counted.size
  // Whatever rules are entered, nobody is asked to sign for an empty room or a minority.
  claim @counted.size >= @quorum >= 1 and @tally.in_favour > @tally.against

pub fn issue(meeting: Meeting, index: Size, today: Date) -> Extract? {
  require index < meeting.motions.size
  claim (result is not none) == (judge(meeting, index, today).outcome == :carried)
  claim if result is some(extract) {
    extract.meeting == meeting and extract.motion == meeting.motions[index]
  }

  verdict = judge(meeting, index, today)
  if verdict.outcome != :carried { return none }

  count = verdict.count
  Extract {
    meeting,
    motion: verdict.motion,
    number: verdict.number,
    counted: count.seats.filter(seat => seat.counts()),
    left_out: count.seats.filter(seat => not seat.counts()),
    in_office: count.in_office,
    quorum: try count.quorum,
    tally: count.tally,
  }
}

pub fn issue_all(meeting: Meeting, today: Date) -> List<Extract> {
  List.filled_by(meeting.motions.size, index => issue(meeting, index, today)).filter_map(it => it)
}
