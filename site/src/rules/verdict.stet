// Decides what became of each motion.
import ./business_doubts { business_doubts }
import ./count { Count, count_motion }
import ./doubt { Doubt }
import ./meeting { Meeting, Motion }
import ./meeting_doubts { meeting_doubts }
import ./motion_doubts { motion_doubts }
import ./promises { has_casting_vote_for, has_majority, has_quorum, votes_add_up, votes_of }
import ./settled { business_is_settled, meeting_is_settled, motion_is_settled, sum_is_settled }
import ./when { Now }

pub table Outcome | label: Str {
  carried         | "Carried"
  lost            | "Lost"
  no_quorum       | "No quorum"
  in_doubt        | "In doubt"
}

pub data Verdict {
  // The motion's place on the agenda, from 1.
  number: Int,
  motion: Motion,
  count: Count,
  // The meeting's doubts hold it up too, but are the same for every motion, so aren't kept here.
  business_doubts: List<Doubt>,
  motion_doubts: List<Doubt>,
  outcome: Outcome,
}

pub fn judge(meeting: Meeting, index: Size, now: Now) -> Verdict {
  require index < meeting.motions.size
  spec moved = meeting.motions[index]
  claim identical(result.motion, moved) and result.number == index + 1
  claim identical(result.count, count_motion(meeting, moved))

  // A motion is held up by a doubt that's on the list, and by nothing else.
  claim (result.outcome == :in_doubt)
    == (result.motion_doubts.size
        + result.business_doubts.size
        + meeting_doubts(meeting, now.day).size
      > 0)

  // A wrong sum is the only doubt that may wait for those about the meeting.
  claim if meeting_is_settled(meeting, now.day) or sum_is_settled(meeting, moved) {
    result.motion_doubts.is_empty() == motion_is_settled(meeting, moved, now)
  }

  claim (result.outcome != :in_doubt)
    == (meeting_is_settled(meeting, now.day)
      and business_is_settled(meeting, moved.business)
      and motion_is_settled(meeting, moved, now))
  claim match result.outcome {
    :carried => has_quorum(meeting, moved) and has_majority(meeting, moved)
    :lost => has_quorum(meeting, moved) and not has_majority(meeting, moved)
    :no_quorum => not has_quorum(meeting, moved)
    :in_doubt => true
  }

  claim if result.outcome is :carried | :lost { votes_add_up(meeting, moved) }
  claim if result.outcome != :in_doubt { result.count.poll is not none }

  // Whatever rules are entered, a minority can't bind the church, and a tie needs the chair.
  spec lead = votes_of(meeting, moved, :in_favour) - votes_of(meeting, moved, :against)
  claim if result.outcome == :carried {
    lead > 0 or (lead == 0 and has_casting_vote_for(meeting, moved))
  }

  motion = meeting.motions[index]
  count = count_motion(meeting, motion)
  of_meeting = meeting_doubts(meeting, now.day)
  of_business = business_doubts(meeting, motion.business)
  of_motion = motion_doubts(meeting, motion, count, of_meeting, now)
  is_clear = of_meeting.is_empty() and of_business.is_empty() and of_motion.is_empty()
  is_won = count.poll is some(poll) and poll.has_majority()
  outcome = outcome_of(is_clear, count.is_quorate(), is_won)
  Verdict {
    number: index + 1,
    motion,
    count,
    business_doubts: of_business,
    motion_doubts: of_motion,
    outcome,
  }
}

table outcome_of(is_clear: Bool, is_quorate: Bool, is_won: Bool) -> Outcome {
  false | _     | _     => :in_doubt
  true  | false | _     => :no_quorum
  true  | true  | false => :lost
  true  | true  | true  => :carried
}

pub fn judge_all(meeting: Meeting, now: Now) -> List<Verdict> {
  claim result.size == meeting.motions.size
  claim every index in 0..result.size { identical(result[index], judge(meeting, index, now)) }

  List.filled_by(meeting.motions.size, index => judge(meeting, index, now))
}
