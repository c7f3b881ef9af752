// The things that a motion has to show, each worked out in a sentence.
import ./constitution { Constitution }
import ./count { Count, Hurdle, Tally, Tie }
import ./meeting { Meeting }
import ./notice_words { how_notice_was_met, period_text }
import ./phrases { hurdle_text, tally_text }
import ./verdict { Verdict }

pub type Answer = yes | no | open
pub data Finding { key topic: Text, answer: Answer, text: Text }

pub fn findings(meeting: Meeting, verdict: Verdict) -> List<Finding> {
  (rules, count) = (meeting.constitution, verdict.count)

  // While there's a doubt the figures may still change, so none of them gets a tick or a cross.
  is_settled = verdict.outcome != :in_doubt
  var found = List<Finding>()
  if period_text(rules.period_for(verdict.motion.business)) is some(period) {
    how = if is_settled { " {how_notice_was_met(meeting, verdict.motion)}" } else { "" }
    found.push(finding("Notice", is_settled, true, "It needed {period}.{how}"))
  }

  quorum = quorum_sum(count) + both_quorums(rules, verdict)
  found.push(finding("Quorum", is_settled, count.is_quorate(), quorum))
  if count.is_quorate() { found.append(vote_findings(count, is_settled)) }
  found
}

fn vote_findings(count: Count, is_settled: Bool) -> List<Finding> {
  poll = count.poll
    else return [Finding { topic: "Votes", answer: :open, text: "A total couldn’t be read." }]
  tally = poll.tally

  var found = List<Finding>()
  found.push(finding("Votes", is_settled, count.adds_up(tally), vote_sum(count, tally)))
  if poll.tie is some(tie) {
    found.push(finding("Tie", is_settled, poll.majority.is_met_by_casting_vote, tie_text(tie)))
  }

  hurdles: List<(Str, Hurdle?)> = [
    ("Majority", poll.majority),
    ("Majority for property", poll.least_majority),
    ("Support for property", poll.support),
  ]

  for (topic, rule) in hurdles {
    hurdle = rule else continue
    found.push(finding(topic, is_settled, hurdle.is_met_by(tally), majority_sum(hurdle, tally)))
  }

  found
}

fn finding(topic: Str, is_settled: Bool, holds: Bool, text: Str) -> Finding {
  Finding { topic, text, answer: if not is_settled { :open } else if holds { :yes } else { :no } }
}

fn quorum_sum(count: Count) -> Text {
  counted =
    "{count.eligible} of the {count.in_office.with_noun("trustee", "trustees")} in office counted"
  quorum = count.quorum_needed else return "{counted}. The quorum hasn’t been entered."
  "{counted}, {if count.is_quorate() { "and" } else { "but" }} the quorum is {quorum}."
}

fn both_quorums(rules: Constitution, verdict: Verdict) -> Text {
  (extra, in_office) = (rules.extra_for(verdict.motion.business), verdict.count.in_office)
  if not extra.has_quorum() { return "" }
  (some(ordinary), some(property)) =
    (rules.quorum(in_office), extra.quorum(in_office)) else return ""
  " Any business needs {ordinary}, and property business needs {property}."
}

fn vote_sum(count: Count, tally: Tally) -> Text {
  sum = "{tally_text(tally)} make {tally.total()}"
  if count.adds_up(tally) {
    "{sum}, the number who counted."
  } else {
    "{sum}, but {count.eligible} counted."
  }
}

table tie_text(tie: Tie) -> Str {
  :no_chair                       => "No chair is chosen to have the casting vote."
  :chair_left_out                 => "The chair didn’t count, so had no casting vote."
  :put_to_chair(none)             => "How the chair used the casting vote isn’t entered."
  :put_to_chair(some(:in_favour)) => "The chair used the casting vote for the motion."
  :put_to_chair(some(:against))   => "The chair used the casting vote against the motion."
  :put_to_chair(some(:unused))    => "The chair didn’t use the casting vote."
}

fn majority_sum(hurdle: Hurdle, tally: Tally) -> Text {
  if hurdle.whole == 0 { return "Nobody voted for or against." }
  "It {hurdle_text(hurdle, tally)}."
}

// One line on what became of a motion.
pub fn summary(verdict: Verdict) -> Text {
  match verdict.outcome {
    :carried | :lost => vote_summary(verdict)
    :no_quorum => quorum_sum(verdict.count)
    :in_doubt if not verdict.motion_doubts.is_empty() =>
      "Waiting on {verdict.motion_doubts.size.with_noun("doubt", "doubts")} of its own."
    :in_doubt if not verdict.business_doubts.is_empty() => "Waiting on {verdict.business_doubts.size.with_noun("doubt", "doubts")} about notice or the rules."
    :in_doubt => "Waiting on the doubts about the meeting."
  }
}

fn vote_summary(verdict: Verdict) -> Text {
  poll = verdict.count.poll else panic("a motion was decided while a total was unread")
  tie = poll.tie.map(it => " {tie_text(it)}") else ""
  votes = "{tally_text(poll.tally)}.{tie}"
  match verdict.outcome {
    :lost if poll.majority.is_met_by_casting_vote =>
      "{votes} That isn’t enough under the rules for property."
    :lost if verdict.motion.business == :property =>
      "{votes} It needed {poll.votes_needed()} in favour."
    else => votes
  }
}
