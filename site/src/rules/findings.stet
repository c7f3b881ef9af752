// The three things that a motion has to show, each worked out in a sentence.
import ./constitution { Constitution, Majority }
import ./count { Count, Tally }
import ./verdict { Verdict }

pub type Answer = yes | no | open
pub data Finding { key topic: Text, answer: Answer, text: Text }

pub fn findings(rules: Constitution, verdict: Verdict) -> List<Finding> {
  count = verdict.count

  // While there's a doubt the figures may still change, so none of them gets a tick or a cross.
  is_settled = verdict.outcome != :in_doubt
  var found: List<Finding> = [finding("Quorum", is_settled, count.is_quorate(), quorum_sum(count))]
  if count.is_quorate() {
    majority = majority_sum(rules, verdict.motion.majority, count)
    found.push(finding("Votes", is_settled, count.adds_up(), vote_sum(count)))
    found.push(finding("Majority", is_settled, count.has_majority(), majority))
  }

  found
}

fn finding(topic: Str, is_settled: Bool, holds: Bool, text: Str) -> Finding {
  Finding { topic, text, answer: if not is_settled { :open } else if holds { :yes } else { :no } }
}

fn quorum_sum(count: Count) -> Text {
  counted =
    "{count.eligible} of the {count.in_office.with_noun("trustee", "trustees")} in office counted"
  quorum = count.quorum else return "{counted}. The quorum hasn’t been entered."
  "{counted}, {if count.is_quorate() { "and" } else { "but" }} the quorum is {quorum}."
}

fn vote_sum(count: Count) -> Text {
  sum = "{tally_text(count.tally)} make {count.tally.total()}"
  if count.adds_up() {
    "{sum}, the number who counted."
  } else {
    "{sum}, but {count.eligible} counted."
  }
}

pub fn tally_text(tally: Tally) -> Text {
  "{tally.in_favour} for, {tally.against} against and {tally.abstained} abstaining"
}

fn majority_sum(rules: Constitution, majority: Majority, count: Count) -> Text {
  if count.voters == 0 { return "Nobody voted for or against." }
  "It needed {count.votes_needed} in favour, being {majority_rule(rules, majority)} ({count.voters}), and had {count.tally.in_favour}."
}

pub fn majority_rule(rules: Constitution, majority: Majority) -> Text {
  voters = if rules.is_of_everyone(majority) {
    "the eligible trustees present"
  } else {
    "the votes for and against"
  }

  "{majority.share.words} of {voters}"
}

// One line on what became of a motion.
pub fn summary(verdict: Verdict) -> Text {
  match verdict.outcome {
    :carried | :lost => "{tally_text(verdict.count.tally)}."
    :no_quorum => quorum_sum(verdict.count)
    :in_doubt if verdict.doubts.is_empty() => "Waiting on the doubts about the meeting."
    :in_doubt => "Waiting on {verdict.doubts.size.with_noun("doubt", "doubts")} of its own."
  }
}
