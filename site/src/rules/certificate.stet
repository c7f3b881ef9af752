// The words of an extract. The paper and the copied text are both made from these.
import codec
import sha256
import unicode
import ./appearance { name_key }
import ./count { Hurdle }
import ./extract { Extract }
import ./meeting { Meeting, Motion }
import ./notice_words { how_notice_was_met, period_text }
import ./phrases { hurdle_text, movers_clause, names, roll_call, tally_text }
import ./promises { is_eligible, votes_of }
import ./reasons { exclusion }
import ./when { date_text, time_text }

pub const heading = "Extract from the record of a meeting of the trustees"

const duly_passed =
  "We certify that this is a true extract, and that the resolution was duly passed."

const duly_convened = "We certify that this is a true extract, that the meeting was duly convened, and that the resolution was duly passed."

// `name` is none where it's left for the person who signs to write in.
pub data Signer { key role: Text, name: Text? }

pub type Certificate {
  pub readonly church: Text,
  pub readonly occasion: Text,
  pub readonly title: Text,
  pub readonly wording: Text,
  pub readonly clauses: List<Text>,
  pub readonly attestation: Text,
  pub readonly signers: List<Signer>,
}

// The name is that of a trustee who counted, or else isn't that of any who declared an interest.
spec fn is_disinterested(meeting: Meeting, motion: Motion, name: Str) -> Bool {
  (any trustee in meeting.trustees {
    trustee.shown_name() == name and is_eligible(meeting, motion, trustee)
  })
    or every trustee in meeting.trustees {
      if motion.interests.has(trustee.id) { name_key(trustee.shown_name()) != name_key(name) }
    }
}

pub fn certify(extract: Extract) -> Certificate {
  // The number, the title and the words that are certified all belong to the same motion.
  spec numbered = extract.meeting.motions[extract.number - 1]
  claim result.title == "Resolution {extract.number}: {numbered.shown_title()}"
  claim result.wording == unicode.trim(numbered.wording)

  // Nobody is asked to certify notice that wasn't checked.
  spec rules = extract.meeting.constitution
  spec was_checked = rules.notice is not :blank
    or (numbered.business == :property and rules.property.notice is not :blank)
  claim result.attestation == if was_checked { duly_convened } else { duly_passed }

  // Two people sign, and nobody who's named has declared an interest in the resolution.
  claim result.signers.size == 2
  claim if result.signers[0].name is some(first) and result.signers[1].name is some(second) {
    name_key(first) != name_key(second)
  }

  claim every signer in result.signers {
    if signer.name is some(name) { is_disinterested(extract.meeting, numbered, name) }
  }

  (meeting, motion) = (extract.meeting, extract.motion)
  day = date_text(meeting.date else panic("a carried motion has no date"))
  notice = notice_clause(meeting, motion)
  clauses: List<Text?> = [
    notice,
    quorum_clause(extract),
    property_quorum_clause(extract),
    counted_clause(extract),
    left_out_clause(extract),
    movers_clause(meeting, motion),
    vote_clause(extract),
    casting_vote_clause(extract),
    extract.least_majority.map(it => property_vote_clause(extract, it)),
    extract.support.map(it => property_vote_clause(extract, it)),
    roll_call(motion, extract.counted),
  ]

  Certificate {
    church: meeting.shown_church(),
    occasion: "Held on {day} at {unicode.trim(meeting.place)}",
    title: "Resolution {extract.number}: {motion.shown_title()}",
    wording: unicode.trim(motion.wording),
    clauses: clauses.filter_map(it => it),
    attestation: if notice is none { duly_passed } else { duly_convened },
    signers: [witness(extract), second_signer(extract)],
  }
}

fn notice_clause(meeting: Meeting, motion: Motion) -> Text? {
  (rules, extra) = (meeting.constitution, meeting.constitution.extra_for(motion.business))
  var cited = List<Text>()
  if period_text(rules.notice) is some(period) {
    cited.push("Under {unicode.trim(rules.source)}, the meeting needed {period}.")
  }

  if period_text(extra.notice) is some(period) {
    cited.push("Under {unicode.trim(extra.source)}, property business needed {period}.")
  }

  if cited.is_empty() { none } else { "{cited.join(" ")} {how_notice_was_met(meeting, motion)}" }
}

fn quorum_clause(extract: Extract) -> Text {
  rules = extract.meeting.constitution
  rule = rules.quorum_rule() else panic("a carried motion has no quorum rule")
  in_office = extract.in_office.with_noun("trustee", "trustees")
  "Under {unicode.trim(rules.source)}, the quorum is {rule}. With {in_office} in office, it was {extract.ordinary_quorum}."
}

fn property_quorum_clause(extract: Extract) -> Text? {
  extra = extract.meeting.constitution.extra_for(extract.motion.business)
  rule = try extra.quorum_rule()
  quorum = extra.quorum(extract.in_office) else panic("a carried motion has an unread quorum")
  in_office = extract.in_office.with_noun("trustee", "trustees")
  "Under {unicode.trim(extra.source)}, the quorum for property business is {rule}. With {in_office} in office, it was {quorum}."
}

fn counted_clause(extract: Extract) -> Text {
  time = time_text(extract.motion.voted_at else panic("a carried motion has no time"))
  counted = extract.counted.size.with_noun("trustee was", "trustees were")
  "At the vote, at {time}, {counted} in office, in the room and free of any declared interest: {names(extract.counted)}."
}

fn left_out_clause(extract: Extract) -> Text? {
  if extract.left_out.is_empty() { return none }
  reasons = extract.left_out.map(seat => exclusion(seat, extract.motion)).join(" ")
  "The others were not counted, in the quorum or in the vote. {reasons}"
}

fn vote_clause(extract: Extract) -> Text {
  spec in_favour = votes_of(extract.meeting, extract.motion, :in_favour)
  spec against = votes_of(extract.meeting, extract.motion, :against)
  spec abstained = votes_of(extract.meeting, extract.motion, :abstained)
  claim result.ends_with(" with {in_favour} for, {against} against and {abstained} abstaining.")

  ending = if extract.majority.is_met_by_casting_vote { "tied" } else { "carried" }
  "The resolution needed {extract.majority.rule()}, and was {ending} with {tally_text(extract.tally)}."
}

fn casting_vote_clause(extract: Extract) -> Text? {
  claim (result is not none) == (extract.tally.in_favour == extract.tally.against)

  if not extract.majority.is_met_by_casting_vote { return none }
  meeting = extract.meeting
  chair = meeting.name_of(meeting.chair else panic("a casting vote has no chair"))
  "Under {unicode.trim(meeting.constitution.source)}, the chair has a casting vote. {chair} was in the chair, and {chair}’s casting vote carried the resolution."
}

fn property_vote_clause(extract: Extract, hurdle: Hurdle) -> Text {
  source = unicode.trim(extract.meeting.constitution.property.source)
  "Under {source}, as property business, it {hurdle_text(hurdle, extract.tally)}."
}

// A chair who was out of the room, or had an interest, isn't the one to vouch for the vote.
fn witness(extract: Extract) -> Signer {
  claim if result.name is some(name) { is_disinterested(extract.meeting, extract.motion, name) }

  chair = extract.counted.first_where(seat => seat.trustee.id == extract.meeting.chair)
    else return Signer { role: "A trustee who was counted", name: none }
  prove extract.counted.map(it => it.trustee).has(chair.trustee)
  Signer { role: "Chair of the meeting", name: chair.trustee.shown_name() }
}

// The secretary is known only by her name. She can't sign twice, or for a motion that she has an
// interest in.
fn second_signer(extract: Extract) -> Signer {
  secretary = unicode.trim(extract.meeting.secretary)
  her_key = name_key(secretary)
  has_signed = witness(extract).name is some(chair) and name_key(chair) == her_key
  is_interested = extract.meeting.trustees.any(
    it => extract.motion.interests.has(it.id) and name_key(it.shown_name()) == her_key
  )

  if not has_signed and not is_interested { return Signer { role: "Secretary", name: secretary } }
  Signer {
    role: "Another person who was at the meeting and has no interest in this resolution",
    name: none,
  }
}

fn Certificate.body(self) -> Text {
  var lines: List<Text> = [@church, heading, @occasion, @title, "It was resolved:", @wording]
  for index, clause in @clauses { lines.push("{index + 1}. {clause}") }
  lines.push(@attestation)
  for signer in @signers {
    lines.push(
      "Signed: ____________  Date: ________\n{signer.name else "Name: ____________"}, {signer.role}"
    )
  }

  lines.join("\n\n")
}

// A digest of the extract's words, which tells whether a signed paper still matches the record.
pub fn Certificate.reference(self) -> Text {
  digest = sha256.sha256(@body())
  [0, 2, 4].map(at => codec.hex(digest[at..at + 2]).upper_ascii()).join("-")
}

pub fn Certificate.plain_text(self) -> Text { "{@body()}\n\nReference {@reference()}\n" }
