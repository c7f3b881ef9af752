// The form's controls. Each takes its id and its label from its Field, which is how a doubt finds
// it.
import time { Date, TimeOfDay }
import ../desk
import ../rules/field { Doubt, Field }
import ../rules/meeting { TrusteeId }
import ../rules/when { Minute, clock_of, minute_of }

fn doubts_at(field: Field) -> List<Doubt> { desk.doubts.filter(doubt => doubt.field == field) }

pub fn is_doubted(field: Field) -> Bool { desk.doubts.any(doubt => doubt.field == field) }

// A control with its label above it, and its hint and its doubts below.
pub view Labelled(field: Field, hint: Str = "", children: view(), ...div) {
  <div class="entry" ...>
    <label for={field.id()}>{field.label(desk.meeting)}</label>
    children()
    if not hint.is_empty() { <small class="muted">{hint}</small> }
    <Notes field={field}/>
  </div>
}

pub view Notes(field: Field) {
  <div class="notes" id="notes-{field.id()}">
    for index, doubt in doubts_at(field) key index { <p>{doubt.text}</p> }
  </div>
}

pub view TextEntry(field: Field, text: Str, on.change: Text, ...input) {
  <input
    id={field.id()}
    aria-label={field.label(desk.meeting)}
    aria-describedby="notes-{field.id()}"
    class.doubted={is_doubted(field)}
    autocomplete="off"
    value={text}
    on.input={desk.type_in(field, () => on.change(value))}
    ...
  />
}

pub view DateEntry(field: Field, date: Date?, on.change: Date?) {
  <input
    type="date"
    max="9999-12-31"
    id={field.id()}
    aria-label={field.label(desk.meeting)}
    aria-describedby="notes-{field.id()}"
    class.doubted={is_doubted(field)}
    class.blank={date is none}
    value={date}
    on.change={desk.type_in(field, () => on.change(value))}
  />
}

pub view TimeEntry(field: Field, minute: Minute?, on.change: Minute?) {
  live clock: TimeOfDay? = minute.map(it => clock_of(it))

  <input
    type="time"
    id={field.id()}
    aria-label={field.label(desk.meeting)}
    aria-describedby="notes-{field.id()}"
    class.doubted={is_doubted(field)}
    class.blank={minute is none}
    value={@clock}
    on.change={desk.type_in(field, () => on.change(value.map(it => minute_of(it))))}
  />
}

pub view TrusteePicker(field: Field, chosen: TrusteeId?, nobody: Str, on.change: TrusteeId?) {
  live number = chosen.map(id => Int(id))

  <select
    id={field.id()}
    aria-label={field.label(desk.meeting)}
    aria-describedby="notes-{field.id()}"
    class.doubted={is_doubted(field)}
    value={@number}
    on.change={on.change(value.map(it => TrusteeId(it)))}
  >
    <option value="">{nobody}</option>
    for trustee in desk.meeting.trustees {
      <option value="{Int(trustee.id)}">{trustee.shown_name()}</option>
    }
  </select>
}
