// Starting, choosing and deleting meetings.
import icons { Icon }
import widgets/dialog
import widgets/menus
import ../desk
import ../desk/device_clock
import ../desk/shelf
import ../navigation
import ../rules/book { Filed, meeting_after }
import ../rules/example { hall_meeting }
import ../rules/field { Field }
import ../rules/meeting { Meeting, Numbered }
import ../rules/when { date_text }

pub view MeetingMenu() {
  <menus.Menu>
    view label() { <Icon name={icons.book_open}/> "Meetings" }
    for filed in shelf.book.filed.reversed() {
      <menus.RadioItem checked={filed.id == shelf.open.id} on.click={desk.turn_to(filed.id)}>
        {describe(filed)}
      </menus.RadioItem>
    }
    <hr/>
    if not shelf.open.is_example() {
      <menus.MenuItem
        on.click={start(meeting_after(desk.latest, device_clock.now.day), :meeting(:date))}
      >
        "Next meeting of these trustees"
      </menus.MenuItem>
    }
    <menus.MenuItem on.click={start_blank()}>"New blank record"</menus.MenuItem>
    if not shelf.book.filed.any(it => it.is_example()) {
      <menus.MenuItem on.click={show_example()}>"Show the example"</menus.MenuItem>
    }
    <hr/>
    <menus.MenuItem class="danger" on.click={ask_to_delete(shelf.open)}>
      "Delete this meeting…"
    </menus.MenuItem>
  </menus.Menu>
}

pub view Welcome() {
  if shelf.open.is_example() {
    <div class="welcome screen-only">
      <p>
        <b>"Will the trustees’ decisions stand? "</b>
        "This page checks the quorum for each motion, and draws up extracts to sign. Try it on this made-up meeting."
      </p>
      <button class="primary" on.click={start_blank()}>"Start your own record"</button>
    </div>
  }
}

fn describe(filed: Filed) -> Text {
  name = if filed.is_example() { "Example" } else { filed.meeting.shown_church() }
  "{name}, {filed.meeting.date.map(it => date_text(it)) else "no date yet"}"
}

fn start(meeting: Numbered, first_field: Field) {
  desk.file_meeting(meeting)
  navigation.go_to(first_field)
}

fn start_blank() { start(Meeting {}, :meeting(:church)) }

fn show_example() {
  desk.file_meeting(hall_meeting(), is_example: true)
  navigation.show(:overview)
}

action ask_to_delete(filed: Filed) {
  skip if running

  detail = "“{describe(filed)}” will be erased from this browser. That can’t be undone."
  if await dialog.confirm(
    "Delete this meeting?",
    detail: detail,
    accept: "Delete",
    is_destructive: true,
  ) {
    shelf.delete_meeting(filed.id)
  }
}
