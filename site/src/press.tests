// A press takes the focus from a box as it begins, but only becomes a click as it ends. These hold
// the button or the finger down in between, as a person does.
import test_tabs { BrowserTab, css, role, wait }
import ./rules/meeting { Meeting, Totals }
import ./rules/small_meeting { small_meeting }
import ./saved { open_on, stamps }

with test_tabs

const phone = 390

fn open_at(width: Int, meeting: Meeting, part: Str) -> BrowserTab {
  tab = open_on(meeting, has_touch_screen: width == phone)
  tab.resize(width, 800)
  tab.click(role(:tab, part))
  tab
}

fn press(tab: BrowserTab, width: Int, target: Str) {
  box = tab.bounding_box(target)
  if width == phone {
    tab.finger_down(target, box.width / 2.0, box.height / 2.0)
    wait(100ms)
    tab.finger_up()
  } else {
    tab.point_at(target, box.width / 2.0, box.height / 2.0)
    tab.pointer_down()
    wait(100ms)
    tab.pointer_up()
  }

  wait(100ms)
}

test "an interest that's ticked straight after a total is typed puts the motion in doubt" {
  set_time_limit(2m)
  width = each(phone, 800, 1366, 1920)
  var meeting = small_meeting()
  meeting.motions[0].totals = Totals {}
  tab = open_at(width, meeting, "Motions")
  tab.type("Votes for", "6")
  press(tab, width, "Bo has an interest")
  expect tab.is_checked("Bo has an interest") and tab.count(css(".interest :checked")) == 1
  expect tab.value("Votes for") == "6" and stamps(tab) == ["In doubt"]
  tab.click(role(:tab, "Extracts"))
  expect tab.count(css(".paper")) == 0
}

test "a rule that's tapped straight after the quorum is typed takes at the first tap" {
  set_time_limit(2m)
  (rule, stamp) = each(
    ("A majority is of all eligible trustees present, including those who abstain", "Lost"),
    ("An interested trustee must leave the room for the vote", "Carried"),
    ("The chair has a casting vote", "Carried"),
  )

  var meeting = small_meeting()
  meeting.constitution.minimum = none
  meeting.motions[0].totals = Totals { in_favour: 3, against: 1, abstained: 2 }
  tab = open_at(phone, meeting, "Meeting & rules")
  tab.type("Fewest who may decide", "3")
  press(tab, phone, role(:checkbox, rule))
  expect tab.is_checked(rule) and tab.count(css("input:checked")) == 1
  expect tab.value("Fewest who may decide") == "3" and stamps(tab) == [stamp]
}
