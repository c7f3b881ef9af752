// The whole meeting as one document, with the motions that failed and any doubts that remain.
import icons { Icon }
import ../desk
import ../parts/finding_list { FindingList }
import ../parts/timeline_chart { TimelineChart }
import ../parts/trustee_table { TrusteeTable, column }
import ../rules/appearance { is_empty_entry }
import ../rules/constitution { Constitution, PropertyRules, unanimity_rule }
import ../rules/doubt { Doubt }
import ../rules/meeting { Meeting }
import ../rules/notice_words { period_text }
import ../rules/phrases { movers_clause, names, roll_call }
import ../rules/reasons { exclusion }
import ../rules/register { attendance_text, notice_text, term_text, time_or_gap }
import ../rules/seats { office_on }
import ../rules/verdict { Verdict }

pub view FullRecord() {
  meeting = desk.shown

  <section class="panel screen-only">
    <header>
      <hgroup>
        <h2>"The full record"</h2>
        <p>"This goes to the lawyer with the extracts. It shows the working for every motion."</p>
      </hgroup>
      <button class="primary" on.click={Window.print()}><Icon name={icons.printer}/>"Print"</button>
    </header>
  </section>
  <article class="paper light">
    <header>
      <h2>{meeting.shown_church()}</h2>
      <p class="kind">"Record of a meeting of the trustees"</p>
      <p>{meeting.dateline()}</p>
      if not desk.doubts.is_empty() {
        <p class="in_doubt">
          <span class="stamp draft">
            "Draft: {desk.doubts.size.with_noun("doubt", "doubts")} to settle"
          </span>
        </p>
      }
    </header>
    <Queries doubts={desk.doubts_of_meeting}/>
    // The other business doubts are given under the motions that they hold up.
    if desk.doubts_of_business.first_where(it => it.held_up.is_empty()) is some(group) {
      <Queries doubts={group.doubts}/>
    }
    <Particulars meeting={meeting}/>
    <h3>"The rules applied"</h3>
    <Rules rules={meeting.constitution}/>
    if meeting.constitution.property.has_any() {
      <RulesForProperty rules={meeting.constitution.property}/>
    }
    <h3>"Notice"</h3>
    <Notices meeting={meeting}/>
    <h3>"The trustees"</h3>
    <Register meeting={meeting}/>
    <div class="chart"><TimelineChart meeting={meeting} verdicts={desk.verdicts}/></div>
    for verdict in desk.verdicts key verdict.motion.id {
      <Minute meeting={meeting} verdict={verdict}/>
    }
  </article>
}

view Particulars(meeting: Meeting) {
  <p class="particulars">
    "The meeting opened at {time_or_gap(meeting.opened)} and closed at {time_or_gap(meeting.closed)}."
    if meeting.chair is some(id) { " {meeting.name_of(id)} was in the chair." }
    if not is_empty_entry(meeting.secretary) { " {meeting.secretary} kept the record." }
  </p>
}

view Rules(rules: Constitution) {
  <p class="rules">
    if not is_empty_entry(rules.source) { "These are taken from {rules.source}. " }
    if period_text(rules.notice) is some(period) { "A meeting needs {period}. " }
    "The quorum is {rules.quorum_rule() else "not entered"}. "
    "A trustee who is absent, out of office or personally interested doesn’t count towards it. "
    if rules.requires_withdrawal { "An interested trustee must leave the room for the vote. " }
    if rules.has_casting_vote { "The chair has a casting vote. " }
    if rules.counts_abstentions {
      "A majority is of all the eligible trustees present. "
    } else {
      "Abstentions are left out of a majority, unless the motion has to be unanimous. "
    }
    {unanimity_rule}
  </p>
}

view RulesForProperty(rules: PropertyRules) {
  <p class="property-rules">
    "Property business has rules of its own as well"
    if is_empty_entry(rules.source) { "." } else { ", taken from {rules.source}." }
    if period_text(rules.notice) is some(period) { " It needs {period}." }
    if rules.quorum_rule() is some(quorum) { " Its quorum is {quorum}." }
    if rules.majority is some(least) { " Its least majority is {least.label.lower_ascii()}." }
    if rules.support is some(share) { " It needs the votes of {share.words} of those in office." }
  </p>
}

view Notices(meeting: Meeting) {
  live columns = [column("name", "Trustee"), column("notice", "Notice")]

  rules = meeting.constitution
  is_for_all = rules.notice is not :blank

  <div class="notices">
    if is_for_all or (rules.has_period() and meeting.motions.any(it => it.business == :property)) {
      if not is_for_all { <p>"Notice was checked only for property business."</p> }
      <TrusteeTable label="Each trustee’s notice" trustees={meeting.trustees} columns={@columns}>
        view cell(trustee, name) {
          if name == "name" { {trustee.shown_name()} } else { {notice_text(meeting, trustee)} }
        }
      </TrusteeTable>
    } else {
      <p>"Notice wasn’t checked."</p>
    }
  </div>
}

view Register(meeting: Meeting) {
  live columns = [
    column("name", "Trustee"), column("term", "Term of office"), column("came", "Attendance"),
  ]

  <TrusteeTable label="Trustees" trustees={meeting.trustees} columns={@columns}>
    view cell(trustee, name) {
      office = office_on(meeting.date, trustee)
      match name {
        "name" => <span>
          {trustee.shown_name()} if office != :in_office {
            <i>" ({office.label.lower_ascii()})"</i>
          }
        </span>
        "term" => "{term_text(trustee)}"
        else => "{attendance_text(trustee)}"
      }
    }
  </TrusteeTable>
}

view Minute(meeting: Meeting, verdict: Verdict) {
  (motion, seats) = (verdict.motion, verdict.count.seats)
  counted = seats.filter(seat => seat.counts())
  left_out = seats.filter(seat => not seat.counts()).map(seat => exclusion(seat, motion))

  <section class="minute {verdict.outcome.name}">
    <h3>
      "Motion {verdict.number}: {motion.shown_title()} "
      <span class="stamp">{verdict.outcome.label}</span>
    </h3>
    <blockquote>{motion.wording}</blockquote>
    <p>
      if motion.business is some(business) and meeting.constitution.tells_business_apart() {
        "{business.label}. "
      }
      if movers_clause(meeting, motion) is some(movers) { "{movers} " }
      "Put to the meeting at {time_or_gap(motion.voted_at)}."
    </p>
    <p class="counted">
      <b>"Counted: "</b>if counted.is_empty() { "nobody." } else { "{names(counted)}." }
    </p>
    if not left_out.is_empty() {
      <p class="left-out"><b>"Not counted: "</b>{left_out.join(" ")}</p>
    }
    if verdict.count.is_quorate() and roll_call(motion, seats) is some(roll) { <p>{roll}</p> }
    <FindingList meeting={meeting} verdict={verdict}/>
    <Queries doubts={verdict.business_doubts + verdict.motion_doubts}/>
  </section>
}

view Queries(doubts: [Doubt]) {
  for index, doubt in doubts key index { <p class="query"><b>"Doubt: "</b>{doubt.text}</p> }
}
