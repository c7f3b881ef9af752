// The boxes and pickers for each kind of entry.
import browser
import time { Date, TimeOfDay }
import ../desk
import ../desk/history
import ../desk/press { steady_box }
import ../rules/constitution { Share }
import ../rules/field { Field }
import ../rules/meeting { TrusteeId }
import ../rules/reading { Reading, reading_of }
import ../rules/when { Minute, clock_of, minute_of }
import ./controls { Input, Select }

pub view TextEntry(field: Field, text: Str, on.change: Text, ...input) {
  <Input
    field={field}
    autocomplete="off"
    value={text}
    on.input={history.type_in(field, () => on.change(value))}
    ...
  />
}

// The next three can turn down what's typed. If their field is optional, they then offer to leave
// it blank, with a button that follows their children.
//
// Enter can send a change from an empty box, which mustn't turn an unread entry into a blank one.
// So they pass on only a value that differs.
pub view DateEntry(field: Field, date: Date?, on.change: Reading<Date>, children: view()) {
  live box =
    steady_box<Date>(field, date, on.change: history.type_in(field, () => on.change(value)))

  <CheckedInput
    field={field}
    type="date"
    max="9999-12-31"
    class.blank={date is none}
    value={@box.value}
    on.change={if value != @box.value { @box.send(reading_of(value)) }}
    on.turn_down={@box.send(:unread)}
    on.leave_blank={on.change(:blank)}
  >
    children()
  </CheckedInput>
}

pub view TimeEntry(field: Field, minute: Minute?, on.change: Reading<Minute>, children: view()) {
  live box =
    steady_box<Minute>(field, minute, on.change: history.type_in(field, () => on.change(value)))
  live clock: TimeOfDay? = @box.value.map(it => clock_of(it))

  <CheckedInput
    field={field}
    type="time"
    class.blank={minute is none}
    value={@clock}
    on.change={if value != @clock { @box.send(reading_of(value.map(it => minute_of(it)))) }}
    on.turn_down={@box.send(:unread)}
    on.leave_blank={on.change(:blank)}
  >
    children()
  </CheckedInput>
}

pub view NumberEntry(field: Field, number: Int?, on.change: Reading<Int>) {
  live box = steady_box<Int>(field, number, on.change: on.change(value))

  // Unlike a date or a time, a number isn't sent at each key, so its box is left as the page goes.
  <CheckedInput
    field={field}
    inputmode="numeric"
    value={@box.value}
    on.change={if value != @box.value { @box.send(reading_of(value)) }}
    on.turn_down={@box.send(:unread)}
    on.leave_blank={on.change(:blank)}
    on.page_end={value.blur()}
  />
}

// A box's `on.change` never hears of text that doesn't read, so the box has to be asked. That's
// done as the page goes too, since a box gets no `on.blur` when the page is reloaded or closed.
view CheckedInput(
  field: Field,
  on.turn_down,
  on.leave_blank,
  on.page_end: HTMLElement,
  children: view(),
  ...input,
) {
  fn check() {
    if is_turned_down(field) { on.turn_down() }
  }

  fn end_page(input: HTMLElement) {
    check()
    on.page_end(input)
  }

  <Input
    field={field}
    on.blur={check()}
    on.keyup.enter={check()}
    on.mount={window.on_pagehide(_ => end_page(element))}
    ...
  />
  children()
  if field.is_optional() { <LeaveBlank field={field} on.click={on.leave_blank()}/> }
}

fn is_turned_down(field: Field) -> Bool {
  not Window.find("#{field.id()}:invalid", "id").is_empty()
}

// An unread entry looks blank once its text has gone, so it takes a button to say that it is.
view LeaveBlank(field: Field, on.click) {
  live is_unread = field.is_left_unread(desk.shown)
  live may_be_unread = @is_unread or press.box_being_left == field

  // The box's value is none before and after, so nothing else would clear what's half typed in it.
  task clear_box {
    restart on @may_be_unread

    if @may_be_unread or not is_turned_down(field) { return }
    box = document.get_element_by_id("{field.id()}")?.as<HTMLInputElement>() else return
    box.value = ""
  }

  if @is_unread {
    <button
      class="ghost small"
      aria-label="Leave it blank ({field.label(desk.shown)})"
      on.click={on.click()}
    >
      "Leave it blank"
    </button>
  }
}

pub view TrusteePicker(field: Field, chosen: TrusteeId?, nobody: Str, on.change: TrusteeId?) {
  live number = chosen.map(id => Int(id))

  <Select field={field} value={@number} on.change={on.change(value.map(it => TrusteeId(it)))}>
    <option value="">{nobody}</option>
    for trustee in desk.shown.trustees {
      <option value="{Int(trustee.id)}">{trustee.shown_name()}</option>
    }
  </Select>
}

// No doubt links to a share, so it has no Field. `no_share` is the words for choosing none.
pub view SharePicker(
  id: HtmlName,
  label: Str,
  hint: Str,
  no_share: Str = "No share",
  chosen: Share?,
  on.change: Share?,
) {
  <div class="entry half">
    <label for={id}>{label}</label>
    <select id={id} value={chosen} on.change={on.change(value)}>
      <option value="">{no_share}</option>
      for share in Share.all {
        <option value={share.name}>"{share.words} of those in office"</option>
      }
    </select>
    <small class="muted">{hint}</small>
  </div>
}
