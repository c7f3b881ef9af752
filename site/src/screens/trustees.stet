// The register of trustees, with their terms of office.
import icons { Icon }
import unicode
import extra/data_table
import widgets/toasts
import ../desk
import ../navigation
import ../parts/controls { Labelled, Notes }
import ../parts/entries { DateEntry, TextEntry }
import ../parts/trustee_table { TrusteeTable, column }
import ../rules/appearance { is_empty_entry }
import ../rules/edits
import ../rules/field { Field }
import ../rules/meeting { Trustee }
import ../rules/seats { office_on }

pub view Trustees() {
  live columns = [
    column("name", "Name"),
    column("start", "First day in office"),
    column("end", "Last day, if any"),
    column("office", "On the day"),
    data_table.actions_column("Remove"),
  ]

  <section class="panel">
    <hgroup>
      <h2>"Trustees and their terms"</h2>
      <p>
        "List every trustee, whether or not they came. A term includes its first and last days."
      </p>
    </hgroup>
    <TrusteeTable label="Trustees" trustees={desk.shown.trustees} columns={@columns} cell={Cell}/>
    <NewTrustee/>
  </section>
}

view Cell(trustee: Trustee, name: Text) {
  id = trustee.id

  match name {
    "name" => {
      field = Field.trustee(id, :name)
      <TextEntry
        field={field}
        text={trustee.name}
        on.change={desk.change_trustee(id, it => it.name = value)}
      />
      <Notes field={field}/>
    }
    "start" => {
      field = Field.trustee(id, :term_start)
      <DateEntry
        field={field}
        date={trustee.term_start}
        on.change={desk.change_trustee(id, it => it.term_start = value.value())}
      />
      <Notes field={field}/>
    }
    "end" => {
      field = Field.trustee(id, :term_end)
      <DateEntry
        field={field}
        date={trustee.term_end}
        on.change={desk.change_trustee(id, it => it.enter_term_end(value))}
      >
        <Notes field={field}/>
      </DateEntry>
    }
    "office" => {
      office = office_on(desk.shown.date, trustee)
      <span class="badge" class.success={office == :in_office} class.warning={office == :unknown}>
        {office.label}
      </span>
    }
    else => <RemoveButton trustee={trustee}/>
  }
}

fn remove(trustee: Trustee) {
  desk.change(it => edits.remove_trustee(edit it, trustee.id))
  toasts.show(
    "Removed {trustee.shown_name()}, with any votes and interests. Undo brings them back."
  )
}

view RemoveButton(trustee: Trustee) {
  <button class="ghost icon" aria-label="Remove {trustee.shown_name()}" on.click={remove(trustee)}>
    <Icon name={icons.trash_2}/>
  </button>
}

view NewTrustee() {
  live name = desk.shown.new_trustee

  fn add() {
    if is_empty_entry(@name) { return }
    typed = Text(unicode.trim(@name))
    desk.change(it => {
      edits.add_trustee(edit it, typed)
      it.new_trustee = ""
    })

    navigation.focus(:meeting(:new_trustee))
  }

  <form on.submit={add()}>
    <Labelled field={:meeting(:new_trustee)}>
      <div class="row">
        <TextEntry
          field={:meeting(:new_trustee)}
          text={@name}
          placeholder="Full name"
          on.change={desk.change(it => it.new_trustee = value)}
        />
        <button class="primary" disabled={is_empty_entry(@name)}>
          <Icon name={icons.plus}/>"Add"
        </button>
      </div>
    </Labelled>
  </form>
}
