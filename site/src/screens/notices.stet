// When notice of the meeting was given, and who had it on another day, had none or waived it.
import ../desk
import ../navigation
import ../parts/controls { Labelled, Notes, Select }
import ../parts/entries { DateEntry }
import ../parts/trustee_table { TrusteeTable, column }
import ../rules/field { Field }
import ../rules/meeting { Meeting, Notice, Trustee }
import ../rules/register { notice_text }

pub view Notices(meeting: Meeting) {
  live columns = [
    column("name", "Trustee"), column("notice", "Notice"), column("given", "What they had"),
  ]

  <section class="panel">
    <hgroup>
      <h2>"Notice of the meeting"</h2>
      <p>
        "Everyone in office on the day is owed notice, even if absent, interested or newly appointed. Attending isn’t a waiver."
      </p>
    </hgroup>
    if meeting.constitution.has_period() {
      <CommonDate meeting={meeting}/>
      <TrusteeTable
        label="Each trustee’s notice"
        trustees={meeting.trustees}
        columns={@columns}
        cell={Cell}
      />
    } else {
      <div class="empty">
        <p>"Notice isn’t checked, as the church’s rules have no notice period."</p>
        <button on.click={navigation.go_to(:meeting(:period))}>"Enter a notice period"</button>
      </div>
    }
  </section>
}

view CommonDate(meeting: Meeting) {
  field = Field.meeting(:notice_date)

  <div class="entries">
    <Labelled
      field={field}
      class="half"
      hint="This is the common date. Clear days leave out this day and the meeting’s."
    >
      <DateEntry
        field={field}
        date={meeting.notice_date.value()}
        on.change={desk.change(it => it.notice_date = value)}
      />
    </Labelled>
  </div>
}

view Cell(trustee: Trustee, name: Text) {
  match name {
    "name" => <b>{trustee.shown_name()}</b>
    "notice" => {
      <div class="row">
        <Choice trustee={trustee}/>
        if trustee.notice == :own_date { <OwnDate trustee={trustee}/> }
      </div>
      <Notes field={:trustee(trustee.id, :notice)}/>
      <Notes field={:trustee(trustee.id, :notice_date)}/>
    }
    else => <span class="muted">{notice_text(desk.shown, trustee)}</span>
  }
}

view Choice(trustee: Trustee) {
  field = Field.trustee(trustee.id, :notice)

  <Select
    field={field}
    value={trustee.notice}
    on.change={desk.change_trustee(trustee.id, it => it.notice = value)}
  >
    for choice in Notice.all { <option value={choice.name}>{choice.label}</option> }
  </Select>
}

view OwnDate(trustee: Trustee) {
  <DateEntry
    field={:trustee(trustee.id, :notice_date)}
    date={trustee.notice_date.value()}
    on.change={desk.change_trustee(trustee.id, it => it.notice_date = value)}
  />
}
