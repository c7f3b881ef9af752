// Who came, and when each of them arrived, stepped out and left.
import icons { Icon }
import ../desk
import ../navigation
import ../parts/controls { Notes, Select }
import ../parts/entries { TimeEntry }
import ../parts/timeline_chart { TimelineChart }
import ../parts/trustee_table { TrusteeTable, column }
import ../rules/edits
import ../rules/field { Field }
import ../rules/meeting { Attendance, Break, Trustee }
import ../rules/meeting_doubts { is_unmarked }

pub view AttendanceSheet() {
  live columns = [
    column("name", "Trustee"),
    column("came", "Attendance"),
    column("in", "Arrived late"),
    column("out", "Left early"),
    column("away", "Stepped out"),
  ]

  <section class="panel">
    <header>
      <hgroup>
        <h2>"Arrivals and departures"</h2>
        <p>"Leave the times blank for anyone who was there from the opening to the close."</p>
      </hgroup>
      if desk.shown.trustees.any(it => is_unmarked(desk.shown.date, it)) {
        <button on.click={desk.change(it => edits.mark_the_rest_present(edit it))}>
          "Mark the rest present"
        </button>
      }
    </header>
    <TrusteeTable label="Attendance" trustees={desk.shown.trustees} columns={@columns} cell={Cell}/>
  </section>
  <section class="panel">
    <h2>"Who was in the room"</h2>
    <TimelineChart meeting={desk.shown} verdicts={desk.verdicts}/>
  </section>
}

view Cell(trustee: Trustee, name: Text) {
  id = trustee.id

  match name {
    "name" => <b>{trustee.shown_name()}</b>
    "came" => <Mark trustee={trustee}/>
    _ if trustee.attendance != :present => {}
    "in" => {
      field = Field.trustee(id, :arrived)
      <TimeEntry
        field={field}
        minute={trustee.arrived}
        on.change={desk.change_trustee(id, it => it.enter_arrival(value))}
      >
        <Notes field={field}/>
      </TimeEntry>
    }
    "out" => {
      field = Field.trustee(id, :left)
      <TimeEntry
        field={field}
        minute={trustee.left}
        on.change={desk.change_trustee(id, it => it.enter_departure(value))}
      >
        <Notes field={field}/>
      </TimeEntry>
    }
    else => <Breaks trustee={trustee}/>
  }
}

view Mark(trustee: Trustee) {
  field = Field.trustee(trustee.id, :attendance)

  <Select
    field={field}
    value={trustee.attendance}
    on.change={desk.change_trustee(trustee.id, it => it.attendance = value)}
  >
    <option value="">"Not marked"</option>
    for choice in Attendance.all { <option value={choice.name}>{choice.label}</option> }
  </Select>
  <Notes field={field}/>
}

view Breaks(trustee: Trustee) {
  fn add() {
    first_field = Field.spell(trustee.id, trustee.breaks.size, :went_out)
    desk.change_trustee(trustee.id, it => it.breaks.push(Break {}))
    navigation.focus(first_field)
  }

  <div class="breaks">
    for index, spell in trustee.breaks key index {
      <BreakTimes trustee={trustee} index={index} spell={spell}/>
    }
    <button
      class="ghost small"
      aria-label="Add a break for {trustee.shown_name()}"
      on.click={add()}
    >
      <Icon name={icons.door_open}/>"Add a break"
    </button>
  </div>
}

view BreakTimes(trustee: Trustee, index: Size, spell: Break) {
  id = trustee.id
  (out, back) = (Field.spell(id, index, :went_out), Field.spell(id, index, :came_back))

  <div class="break">
    <TimeEntry
      field={out}
      minute={spell.went_out}
      on.change={desk.change_trustee(id, it => it.breaks[index].went_out = value.value())}
    />
    <span class="muted">"to"</span>
    <TimeEntry
      field={back}
      minute={spell.came_back}
      on.change={desk.change_trustee(id, it => it.breaks[index].came_back = value.value())}
    />
    <button
      class="ghost icon small"
      aria-label="Remove break {index + 1} for {trustee.shown_name()}"
      on.click={desk.change_trustee(id, it => _ = it.breaks.remove(index))}
    >
      <Icon name={icons.x}/>
    </button>
  </div>
  <Notes field={out}/>
  <Notes field={back}/>
}
