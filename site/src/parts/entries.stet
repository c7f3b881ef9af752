// The boxes and pickers for each kind of entry.
import browser
import time { Date, TimeOfDay }
import ../desk
import ../desk/history
import ../desk/press { steady_box }
import ../rules/field { Field }
import ../rules/meeting { TrusteeId }
import ../rules/reading { Reading, reading_of }
import ../rules/when { Minute, clock_of, minute_of }
import ./controls { Input, Labelled, Select }

pub view TextEntry(field: Field, text: Str, on.change: Text, ...input) {
  <Input
    field={field}
    autocomplete="off"
    value={text}
    on.input={history.type_in(field, () => on.change(value))}
    ...
  />
}

// Enter can send a change from an empty box, which mustn't turn an unread entry into a blank one.
// So these three pass on only a value that differs.
pub view DateEntry(field: Field, date: Date?, on.change: Reading<Date>) {
  live box =
    steady_box<Date>(field, date, on.change: history.type_in(field, () => on.change(value)))

  <Input
    field={field}
    type="date"
    max="9999-12-31"
    class.blank={date is none}
    value={@box.value}
    on.change={if value != @box.value { @box.send(reading_of(value)) }}
    on.blur={check(field, @box)}
    on.keyup.enter={check(field, @box)}
    on.mount={window.on_pagehide(_ => check(field, @box))}
  />
}

pub view TimeEntry(field: Field, minute: Minute?, on.change: Reading<Minute>) {
  live box =
    steady_box<Minute>(field, minute, on.change: history.type_in(field, () => on.change(value)))
  live clock: TimeOfDay? = @box.value.map(it => clock_of(it))

  <Input
    field={field}
    type="time"
    class.blank={minute is none}
    value={@clock}
    on.change={if value != @clock { @box.send(reading_of(value.map(it => minute_of(it)))) }}
    on.blur={check(field, @box)}
    on.keyup.enter={check(field, @box)}
    on.mount={window.on_pagehide(_ => check(field, @box))}
  />
}

pub view NumberEntry(field: Field, number: Int?, on.change: Reading<Int>) {
  live box = steady_box<Int>(field, number, on.change: on.change(value))

  // Unlike a date or a time, a number isn't sent at each key.
  fn leave(input: HTMLElement) {
    check(field, @box)
    input.blur()
  }

  <Input
    field={field}
    inputmode="numeric"
    value={@box.value}
    on.change={if value != @box.value { @box.send(reading_of(value)) }}
    on.blur={check(field, @box)}
    on.keyup.enter={check(field, @box)}
    on.mount={window.on_pagehide(_ => leave(element))}
  />
}

// A number that may be left blank, with its label.
pub view OptionalNumber(
  field: Field,
  number: Int?,
  is_unread: Bool,
  hint: Str,
  on.change: Reading<Int>,
) {
  <Labelled field={field} class="half" hint={hint}>
    <NumberEntry field={field} number={number} on.change={on.change(value)}/>
    <LeaveBlank field={field} is_unread={is_unread} on.click={on.change(:blank)}/>
  </Labelled>
}

fn check<T: Copy + Owned + Equal>(field: Field, box: steady_box<T>) {
  if is_turned_down(field) { box.send(:unread) }
}

// A box's `on.change` never hears of text that doesn't read, so the box has to be asked. That's
// done as the page goes too, since a box gets no `on.blur` when the page is reloaded or closed.
fn is_turned_down(field: Field) -> Bool {
  not Window.find("#{field.id()}:invalid", "id").is_empty()
}

// An unread entry looks blank once its text has gone, so it takes a button to say that it is.
pub view LeaveBlank(field: Field, is_unread: Bool, on.click) {
  live may_be_unread = is_unread or press.box_being_left == field

  // The box's value is none before and after, so nothing else would clear what's half typed in it.
  task clear_box {
    restart on @may_be_unread

    if @may_be_unread or not is_turned_down(field) { return }
    box = document.get_element_by_id("{field.id()}")?.as<HTMLInputElement>() else return
    box.value = ""
  }

  if is_unread {
    <button
      class="ghost small"
      aria-label="Leave it blank ({field.label(desk.shown)})"
      on.click={on.click()}
    >
      "Leave it blank"
    </button>
  }
}

pub view TrusteePicker(field: Field, chosen: TrusteeId?, nobody: Str, on.change: TrusteeId?) {
  live number = chosen.map(id => Int(id))

  <Select field={field} value={@number} on.change={on.change(value.map(it => TrusteeId(it)))}>
    <option value="">{nobody}</option>
    for trustee in desk.shown.trustees {
      <option value="{Int(trustee.id)}">{trustee.shown_name()}</option>
    }
  </Select>
}
