// A press takes the focus from a box as it begins, but only becomes a click as it ends. These hold
// the button or the finger down in between, as a person does.
import test_tabs { BrowserTab, css, role, wait }
import ../navigation { Part }
import ../page_helpers { box_ids, open_on, saved_book, stamps, store_book, type_keys }
import ../rules/deed_meeting { deed_meeting, sent_on }
import ../rules/example { pm }
import ../rules/meeting { Break, Meeting, Totals }
import ../rules/small_meeting { ann, small_meeting }

with test_tabs

const phone = 390
const controls = css("main :is(input, select, textarea, button, a)")

fn open_at_width(width: Int, meeting: Meeting, part: Str) -> BrowserTab {
  tab = open_on(meeting, part: part, has_touch_screen: width == phone)
  tab.resize(width, 800)
  tab
}

fn press(tab: BrowserTab, width: Int, target: Str) {
  box = tab.bounding_box(target)
  if width == phone {
    tab.finger_down(target, box.width / 2.0, box.height / 2.0)
    wait(100ms)
    tab.finger_up()
  } else {
    tab.point_at(target, box.width / 2.0, box.height / 2.0)
    tab.pointer_down()
    wait(100ms)
    tab.pointer_up()
  }

  wait(100ms)
}

test "an interest that's ticked straight after a total is typed puts the motion in doubt" {
  set_time_limit(2m)
  width = each(phone, 800, 1366, 1920)
  var meeting = small_meeting()
  meeting.motions[0].totals = Totals {}
  tab = open_at_width(width, meeting, "Motions")
  tab.type("Votes for", "6")
  press(tab, width, "Bo has an interest")
  expect tab.is_checked("Bo has an interest") and tab.count(css(".interest :checked")) == 1
  expect tab.value("Votes for") == "6" and stamps(tab) == ["In doubt"]
  tab.click(role(:tab, "Extracts"))
  expect tab.count(css(".paper")) == 0
}

test "a rule that's tapped straight after the quorum is typed takes at the first tap" {
  set_time_limit(2m)
  (rule, stamp) = each(
    ("A majority is of all eligible trustees present, including those who abstain", "Lost"),
    ("An interested trustee must leave the room for the vote", "Carried"),
    ("The chair has a casting vote", "Carried"),
  )

  var meeting = small_meeting()
  meeting.constitution.minimum = none
  meeting.motions[0].totals = Totals { in_favour: 3, against: 1, abstained: 2 }
  tab = open_at_width(phone, meeting, "Meeting & rules")
  tab.type("Fewest who may decide", "3")
  press(tab, phone, role(:checkbox, rule))
  expect tab.is_checked(rule) and tab.count(css("input:checked")) == 1
  expect tab.value("Fewest who may decide") == "3" and stamps(tab) == [stamp]
}

// This has every kind of box, and few of each.
fn meeting_of_two() -> Meeting {
  var meeting = deed_meeting()
  meeting.trustees.truncate(2)
  meeting.motions.truncate(1)
  meeting.constitution.minimum = 1
  meeting.trustees[0].breaks = [Break { went_out: pm(7, 20), came_back: pm(7, 40) }]
  (meeting.trustees[0].notice, meeting.trustees[0].notice_date) = (:own_date, sent_on("2026-10-20"))
  meeting.motions[0].interests[ann] = "Owns shares"
  meeting.motions[0].totals = Totals { in_favour: 1 }
  meeting
}

fn start_again(tab: BrowserTab, book: Str, part: Str) {
  tab.click(role(:tab, "Overview"))
  store_book(tab, book)
  tab.click(role(:tab, part))
}

// Between them, the keys give each kind of box something that it reads, and something that it
// can't.
test "whatever was typed in whichever box, no control moves or goes while the button is down" {
  set_time_limit(5m)
  (width, keys) = (each(800, 1366), each("0", "backspace x"))
  tab = open_at_width(width, meeting_of_two(), "Overview")
  untouched = saved_book(tab)
  var tried = 0
  for part in Part.all {
    start_again(tab, untouched, part.label)
    for id in box_ids(tab, "input:not([type=checkbox], [type=file]), textarea") {
      start_again(tab, untouched, part.label)
      type_keys(tab, css("#{id}"), keys)
      tab.hover(css("h1"))
      aimed_at = tab.bounding_boxes(controls)
      tab.pointer_down()
      wait(100ms)
      expect (id, tab.bounding_boxes(controls)) == (id, aimed_at)
      tab.pointer_up()
      tried += 1
    }
  }

  expect tried >= 30
}

test "whichever control is pressed after a number is typed, no other moves or goes" {
  set_time_limit(5m)
  (part, box) = each(("Meeting & rules", "Fewest who may decide"), ("Motions", "Votes for"))
  tab = open_on(meeting_of_two(), part: part)
  tab.resize(800, 2400)
  untouched = saved_book(tab)
  aimed_at = tab.bounding_boxes(controls)
  for pressed, place in aimed_at {
    start_again(tab, untouched, part)
    type_keys(tab, role(:field, box), "ctrl+a 0")
    tab.point_at(css("html"), place.x + place.width / 2.0, place.y + place.height / 2.0)
    tab.pointer_down()
    wait(100ms)

    // A button's own style shifts it a little while it's down.
    var found = tab.bounding_boxes(controls)
    if found[pressed].overlaps(place) { found[pressed] = place }
    expect (pressed, found) == (pressed, aimed_at)
    tab.pointer_up()
    tab.press("escape")
  }
}

test "a press straight after typing does just what it would have done after leaving the box" {
  set_time_limit(5m)
  width = each(phone, 800)
  (part, box, keys, control) = each(
    ("Meeting & rules", "Date", "1 1 3 1", "The chair has a casting vote"),
    ("Meeting & rules", "Clear days’ notice", "x", "The chair has a casting vote"),
    ("Meeting & rules", "Fewest who may decide", "ctrl+a x", "Next: Trustees"),
    ("Meeting & rules", "Fewest who may decide", "ctrl+a 2", "Save a copy"),
    ("Trustees", "Ann: last day in office", "0 9", "Remove Bo"),
    ("Attendance", "Ann: left at", "0 8", "Add a break for Bo"),
    ("Attendance", "Ann: came back at", "backspace", "Remove break 1 for Ann"),
    ("Motions", "Time of the vote", "backspace", "Bo has an interest"),
    ("Motions", "Title", "ctrl+a backspace", "Bo has an interest"),
    ("Motions", "Votes for", "ctrl+a backspace", "By name"),
    ("Motions", "Votes against", "ctrl+a 2", "Add a motion"),
    ("Motions", "Votes against", "ctrl+a x", "Ann has an interest"),
  )

  tab = open_at_width(width, meeting_of_two(), part)
  untouched = saved_book(tab)
  type_keys(tab, role(:field, box), keys)
  tab.click(css("h1"))
  press(tab, width, control)
  (book, shown, focus) = (saved_book(tab), tab.texts(css(".workspace")), focused(tab))

  start_again(tab, untouched, part)
  type_keys(tab, role(:field, box), keys)
  press(tab, width, control)
  expect saved_book(tab) == book and tab.texts(css(".workspace")) == shown and focused(tab) == focus
  if control == "Save a copy" { expect tab.downloads()[1].body == tab.downloads()[0].body }
}

fn focused(tab: BrowserTab) -> Text? {
  if tab.count(css(":focus")) == 1 { tab.name_of(css(":focus")) } else { none }
}

test "the notice about an entry that's turned down doesn't take a press on what it covers" {
  set_time_limit(2m)
  (width, tick) = (each(phone, 800), "The chair has a casting vote")
  var meeting = small_meeting()
  meeting.constitution.minimum = none
  tab = open_at_width(width, meeting, "Meeting & rules")
  type_keys(tab, role(:field, "Fewest who may decide"), "x")

  // This puts the tick at the foot of the window, where the notice will be.
  tab.scroll_by(role(:field, "Fewest who may decide"), 0.0, tab.bounding_box(tick).y - 750.0)
  label = css("label", text: tick)
  aimed_at = tab.bounding_box(label)
  press(tab, width, label)
  expect tab.bounding_box(css("#notices")).overlaps(aimed_at) and tab.is_checked(tick)

  // A press that's aimed at the notice still works.
  type_keys(tab, role(:field, "Clear days’ notice"), "7")
  press(tab, width, "Dismiss")
  expect not tab.is_visible("Dismiss") and tab.value("Clear days’ notice") == "7"
}

test "Undo straight after typing takes back just that entry, and clears what was half typed" {
  set_time_limit(2m)
  (part, box, keys, before) =
    each(("Motions", "Votes for", "ctrl+a 5", "6"), ("Attendance", "Bo: left at", "0 8", ""))

  tab = open_at_width(800, small_meeting(), "Meeting & rules")
  tab.click("The chair has a casting vote")
  ticked = saved_book(tab)
  tab.click(role(:tab, part))
  type_keys(tab, role(:field, box), keys)
  press(tab, 800, "Undo")
  expect saved_book(tab) == ticked
  expect tab.value(role(:field, box)) == before and tab.count(css("input:invalid")) == 0
}

test "a box keeps its entry in sight during a press, and a key that's pressed meanwhile is kept" {
  set_time_limit(2m)
  tab = open_at_width(800, small_meeting(), "Motions")
  tab.type("Votes for", "5")
  tab.hover("Votes against")
  tab.pointer_down()
  wait(100ms)
  expect tab.value("Votes for") == "5"
  for key in ["ctrl+a", "1", "enter"] { tab.press(key) }
  tab.pointer_up()
  tab.click(role(:tab, "Overview"))
  expect tab.texts(css(".outcomes p")) == ["5 for, 1 against and 0 abstaining."]
}
