// The meeting's particulars, and the church's own rules.
import ../desk
import ../parts/controls { Labelled }
import ../parts/entries { DateEntry, NumberEntry, SharePicker, TextEntry, TimeEntry, TrusteePicker }
import ../rules/constitution { ClearDays, Constitution, unanimity_rule }
import ../rules/field { Field }
import ../rules/meeting { Meeting }
import ../rules/seats { office_on }
import ./property { PropertyForm }

pub view Details() {
  <Particulars meeting={desk.shown}/>
  <section class="panel">
    <hgroup>
      <h2>"The church’s rules"</h2>
      <p>"Copy these from the trust deed or constitution. Nothing is assumed about the quorum."</p>
    </hgroup>
    <QuorumRule rules={desk.shown.constitution}/>
    <VotingRules rules={desk.shown.constitution}/>
    <NoticeRule rules={desk.shown.constitution}/>
  </section>
  <PropertyForm rules={desk.shown.constitution.property}/>
}

view Particulars(meeting: Meeting) {
  <section class="panel">
    <h2>"The meeting"</h2>
    <div class="entries">
      <Labelled field={:meeting(:church)} class="half">
        <TextEntry
          field={:meeting(:church)}
          text={meeting.church}
          on.change={desk.change(it => it.church = value)}
        />
      </Labelled>
      <Labelled field={:meeting(:place)} class="half">
        <TextEntry
          field={:meeting(:place)}
          text={meeting.place}
          on.change={desk.change(it => it.place = value)}
        />
      </Labelled>
      <Labelled field={:meeting(:date)} class="half">
        <DateEntry
          field={:meeting(:date)}
          date={meeting.date}
          on.change={desk.change(it => it.date = value.value())}
        />
      </Labelled>
      <Labelled field={:meeting(:opened)}>
        <TimeEntry
          field={:meeting(:opened)}
          minute={meeting.opened}
          on.change={desk.change(it => it.opened = value.value())}
        />
      </Labelled>
      <Labelled field={:meeting(:closed)}>
        <TimeEntry
          field={:meeting(:closed)}
          minute={meeting.closed}
          on.change={desk.change(it => it.closed = value.value())}
        />
      </Labelled>
      <Labelled field={:meeting(:secretary)} class="half">
        <TextEntry
          field={:meeting(:secretary)}
          text={meeting.secretary}
          on.change={desk.change(it => it.secretary = value)}
        />
      </Labelled>
      <Labelled
        field={:meeting(:chair)}
        class="half"
        hint="Choose from the trustees, once they’re listed."
      >
        <TrusteePicker
          field={:meeting(:chair)}
          chosen={meeting.chair}
          nobody="Not recorded, or not a trustee"
          on.change={desk.change(it => it.chair = value)}
        />
      </Labelled>
    </div>
  </section>
}

view QuorumRule(rules: Constitution) {
  minimum = Field.meeting(:minimum)

  <div class="entries">
    <Labelled
      field={:meeting(:source)}
      class="whole"
      hint="Each extract cites this, as in “Under clause 14 of the Trust Deed…”."
    >
      <TextEntry
        field={:meeting(:source)}
        text={rules.source}
        on.change={desk.change(it => it.constitution.source = value)}
      />
    </Labelled>
    <Labelled field={minimum} class="half">
      <NumberEntry
        field={minimum}
        number={rules.minimum}
        on.change={desk.change(it => it.constitution.minimum = value.value())}
      />
    </Labelled>
    <SharePicker
      id="share"
      label="Or this share, if that’s more"
      hint="Fractions of a trustee are rounded up."
      no_share="No share: just the fixed number"
      chosen={rules.share}
      on.change={desk.change(it => it.constitution.share = value)}
    />
  </div>
  <QuorumSum meeting={desk.shown}/>
}

view QuorumSum(meeting: Meeting) {
  in_office = meeting.trustees.count(it => office_on(meeting.date, it) == :in_office)

  <p class="worked" role="status">
    if meeting.constitution.quorum(in_office) is some(quorum) {
      "With {in_office.with_noun("trustee", "trustees")} in office on the day, "
      <b>"the quorum is {quorum}"</b> "."
    } else {
      "The quorum will be worked out here. If the rules give only a share, enter 1 as the fewest."
    }
  </p>
}

view VotingRules(rules: Constitution) {
  <label>
    <input
      type="checkbox"
      checked={rules.requires_withdrawal}
      on.change={desk.change(it => it.constitution.requires_withdrawal = checked)}
    />
    "An interested trustee must leave the room for the vote"
  </label>
  <label>
    <input
      type="checkbox"
      checked={rules.counts_abstentions}
      on.change={desk.change(it => it.constitution.counts_abstentions = checked)}
    />
    "A majority is of all eligible trustees present, including those who abstain"
  </label>
  <small class="muted">"{unanimity_rule} That’s so whether or not this is ticked."</small>
  <label>
    <input
      type="checkbox"
      checked={rules.has_casting_vote}
      on.change={desk.change(it => it.constitution.has_casting_vote = checked)}
    />
    "The chair has a casting vote"
  </label>
}

view NoticeRule(rules: Constitution) {
  <div class="entries">
    <Labelled
      field={:meeting(:period)}
      class="half"
      hint="From 1 to 365, or blank if the rules set no period."
    >
      <NumberEntry
        field={:meeting(:period)}
        number={rules.notice.value()}
        on.change={desk.change(
          it => it.constitution.notice = value.checked(typed => ClearDays.of(typed))
        )}
      />
    </Labelled>
  </div>
}
