// These press the keys one at a time, since a date or a time passes through many half-typed states.
import test_tabs { BrowserTab, css, open_tab, role, wait }
import ../page_helpers { doubt_texts, open_on, saved_book, store_book, type_keys }
import ../rules/constitution { Constitution }
import ../rules/example { hall_meeting, pm }
import ../rules/meeting { Meeting, Motion, Totals }
import ../rules/small_meeting { small_meeting }

with test_tabs

const type_a_time = "Type the whole time: the hour, the minutes and any am or pm, as in 8:30 pm."

const type_a_date =
  "Type the whole date: a day that the month has, the month and a four-digit year."

// Opens the example, types in one box, and leaves it.
fn example_after(part: Str, field: Str, keys: Str) -> BrowserTab {
  tab = open_tab("/")
  tab.click(role(:tab, part))
  type_keys(tab, role(:field, field), keys)
  tab.click(css("h1"))
  tab
}

// Three trustees and a quorum of three, so that the one motion stands only if David counts.
fn open_bare_quorum() -> BrowserTab {
  hall = hall_meeting()
  tab = open_on(Meeting {
    ..hall,
    constitution: Constitution { source: "the deed", minimum: 3 },
    trustees: hall.trustees[..3].list(),
    motions: [
      Motion {
        ..hall.motions[0],
        seconder: none,
        voted_at: pm(8, 0),
        totals: Totals { in_favour: 3 },
      },
    ],
  })

  expect extracts(tab) == 1
  tab
}

fn extracts(tab: BrowserTab) -> Int {
  tab.click(role(:tab, "Extracts"))
  tab.count(css(".paper"))
}

fn advice_in(part: Str) -> Str {
  if part == "Trustees" { type_a_date } else { type_a_time }
}

fn first_doubt(tab: BrowserTab) -> Text { doubt_texts(tab).first() else "No doubts" }

test "a time that's typed key by key is one step to undo" {
  tab = example_after("Attendance", "Ruth Calloway: left at", "0 8 0 5")
  expect tab.texts(css(".total")) == ["6", "6", "6", "5", "4"]
  tab.click("Undo")
  expect tab.value("Ruth Calloway: left at") == "20:37" and tab.is_disabled("Undo")
}

test "a departure that's left half typed is pointed out" {
  tab = example_after("Attendance", "David Pryce: left at", "0 8")
  expect tab.count(css("input:invalid")) == 1
  expect tab.screen().contains("David Pryce: left at: ")
  expect tab.texts(css(".total")) == ["5", "5", "6", "5", "3"]
  expect extracts(tab) == 0
}

test "a date that's rubbed out a piece at a time is cleared in the record" {
  tab = example_after(
    "Trustees",
    "Arthur Penrose: last day in office",
    "backspace right backspace right backspace",
  )
  expect tab.count(css(".roll .badge.success")) == 9
}

test "an entry that's turned down isn't taken for a blank, even after a reload" {
  set_time_limit(2m)
  (part, field, keys, entry) = each(
    ("Attendance", "left at", "0 7 3 0", "time of leaving"),
    ("Attendance", "arrived at", "0 8 3 0", "time of arrival"),
    ("Trustees", "last day in office", "0 9 3 1 2 0 2 6", "last day in office"),
    ("Trustees", "last day in office", "0 9 3 0 2 6", "last day in office"),
  )

  tab = open_bare_quorum()
  tab.click(role(:tab, part))
  type_keys(tab, role(:field, "David Pryce: {field}"), keys)
  expect extracts(tab) == 0
  tab.reload()
  expect first_doubt(tab) == "David Pryce’s {entry} couldn’t be read. {advice_in(part)}"
  expect tab.texts(css(".total")) == ["2"] and tab.texts(css(".outcomes .stamp")) == ["In doubt"]

  // The box is empty by now, and passing through it settles nothing.
  tab.click("Go to David Pryce: {field}")
  expect tab.is_focused("David Pryce: {field}")
  expect extracts(tab) == 0

  tab.click(role(:tab, part))
  tab.click("Leave it blank (David Pryce: {field})")
  expect extracts(tab) == 1
}

test "a departure with no am or pm is a doubt at Enter, until it's finished" {
  tab = open_bare_quorum()
  tab.click(role(:tab, "Attendance"))
  type_keys(tab, role(:field, "David Pryce: left at"), "0 8 3 0 enter")
  expect first_doubt(tab) == "David Pryce’s time of leaving couldn’t be read. {type_a_time}"
  tab.press("p")
  expect first_doubt(tab) == "No doubts" and tab.value("David Pryce: left at") == "20:30"
}

test "taking back an unread entry clears what was half typed" {
  tab = open_bare_quorum()
  tab.click(role(:tab, "Attendance"))
  type_keys(tab, role(:field, "David Pryce: left at"), "0 7 3 0")
  tab.click(css("h1"))
  expect tab.count(css("input:invalid")) == 1
  tab.click(each("Undo", "Leave it blank (David Pryce: left at)"))
  expect tab.count(css("input:invalid")) == 0 and first_doubt(tab) == "No doubts"
}

// Typing 09 30 26 over a date stores 30 September of the old year on the way.
test "an entry that's turned down doesn't leave an earlier value to be relied on" {
  set_time_limit(2m)
  (part, field, keys, doubt) = each(
    (
      "Trustees",
      "Helen Marsh: last day in office",
      "0 9 3 0 2 6",
      "Helen Marsh’s last day in office couldn’t be read. {type_a_date}",
    ),
    (
      "Trustees",
      "Helen Marsh: first day in office",
      "1 2 0 1 2 6",
      "Helen Marsh’s term has no start.",
    ),
    (
      "Attendance",
      "Helen Marsh: came back at",
      "backspace",
      "Helen Marsh steps out, but has no time of return.",
    ),
    ("Meeting & rules", "Date", "1 1 3 1", "The meeting has no date."),
    ("Motions", "Time of the vote", "backspace", "The vote has no time."),
  )

  tab = open_bare_quorum()
  tab.click(role(:tab, part))
  type_keys(tab, role(:field, field), keys)
  expect extracts(tab) == 0 and first_doubt(tab) == doubt
}

test "a total that's turned down holds up its motion, though the others add up" {
  tab = open_bare_quorum()
  tab.click("Motions")
  tab.type("Votes against", each("two", "1.5", "-1", "10000"))
  expect extracts(tab) == 0
  tab.reload()
  expect first_doubt(tab)
    == "The number of votes against couldn’t be read. Type a whole number from 0 to 9999, in digits."

  tab.click("Go to Votes against")
  expect tab.is_focused("Votes against") and tab.value("Votes against") == ""
  tab.type("Votes against", "")
  tab.press("enter")
  expect first_doubt(tab)
    == "The number of votes against couldn’t be read. Type a whole number from 0 to 9999, in digits."
  tab.type("Votes against", "0")
  expect extracts(tab) == 1
}

test "a total that's rubbed out is 0, and not what it was before" {
  tab = open_bare_quorum()
  tab.click("Motions")
  tab.type("Votes for", "")
  expect extracts(tab) == 0
  expect first_doubt(tab) == "The votes add up to 0, but 3 eligible trustees were present."
}

test "a quorum that's turned down doesn't leave the old one in force" {
  tab = open_bare_quorum()
  tab.click("Meeting & rules")
  tab.type("Fewest who may decide", "four")
  if each(true, false) {
    tab.press("enter")
    expect first_doubt(tab) == "The quorum needs a number, of at least 1."
  }

  expect extracts(tab) == 0
}

test "an entry that's spoiled stays unread, however the box is left" {
  set_time_limit(3m)
  (part, field, keys) = each(
    ("Attendance", "Ruth Calloway: left at", "backspace"),
    ("Trustees", "Arthur Penrose: last day in office", "right 3 1"),
    ("Trustees", "Arthur Penrose: last day in office", "right right 2 6"),
  )

  tab = open_tab("/")
  tab.click(role(:tab, part))
  type_keys(tab, role(:field, field), "{keys} {each("enter", "enter enter", "tab tab tab tab")}")
  expect extracts(tab) == 0 and first_doubt(tab).ends_with("couldn’t be read. {advice_in(part)}")
}

test "a departure that's half typed when the page is reloaded isn't taken for a blank" {
  tab = open_bare_quorum()
  tab.click(role(:tab, "Attendance"))
  type_keys(tab, role(:field, "David Pryce: left at"), "0 7 3 0")
  tab.reload()
  expect extracts(tab) == 0
    and first_doubt(tab) == "David Pryce’s time of leaving couldn’t be read. {type_a_time}"
}

// Every kind of box, with text that reads, that doesn't, and that passes through a good value.
test "leaving the page records just what leaving the box would have" {
  set_time_limit(5m)
  (part, field, keys) = each(
    ("Meeting & rules", "Church", "x"),
    ("Meeting & rules", "Date", "1 1 3 1"),
    ("Meeting & rules", "Fewest who may decide", "ctrl+a 4"),
    ("Meeting & rules", "Fewest who may decide", "x"),
    ("Trustees", "David Pryce: last day in office", "0 9 3 0"),
    ("Trustees", "Helen Marsh: last day in office", "0 9 3 0 2 6"),
    ("Attendance", "David Pryce: arrived at", "0 8 3 0"),
    ("Attendance", "Helen Marsh: came back at", "backspace"),
    ("Attendance", "Helen Marsh: came back at", "backspace right backspace right backspace"),
    ("Motions", "Votes against", "ctrl+a 2"),
    ("Motions", "Votes against", "x"),
  )

  tab = open_bare_quorum()
  untouched = saved_book(tab)
  tab.click(role(:tab, part))
  type_keys(tab, role(:field, field), keys)
  tab.click(css("h1"))
  expected = saved_book(tab)
  expect expected != untouched

  store_book(tab, untouched)
  tab.reload()
  tab.click(role(:tab, part))
  type_keys(tab, role(:field, field), keys)
  tab.reload()
  expect saved_book(tab) == expected
}

test "Undo never stops at a date that was only passed through on the way to a spoiled one" {
  field = "Helen Marsh: last day in office"
  tab = example_after("Trustees", field, "0 9 tab shift+tab 3 0 2 6")
  expect first_doubt(tab) == "Helen Marsh’s last day in office couldn’t be read. {type_a_date}"
  tab.click("Undo")
  expect tab.value(field) == "2027-03-31" and tab.is_disabled("Undo")
}

test "the turn of a minute doesn't disturb a time that's half typed" {
  tab = open_bare_quorum()
  tab.click(role(:tab, "Attendance"))
  type_keys(tab, role(:field, "David Pryce: left at"), "0 8")
  wait(61s)
  for key in ["3", "0", "p"] { tab.press(key) }
  expect tab.value("David Pryce: left at") == "20:30"
}

test "the votes aren't said to be wrong until it's known whether Cy had left" {
  tab = open_on(small_meeting(), part: "Attendance")
  type_keys(tab, role(:field, "Cy: left at"), "0 8 3 0")
  expect extracts(tab) == 0
  expect tab.count(css(".doubts li")) == 1 and first_doubt(tab).starts_with("Cy’s time of leaving")

  tab.click("Go to Cy: left at")
  tab.type(role(:field, "Cy: left at"), "20:30")
  expect extracts(tab) == 1

  tab.click("Attendance")
  tab.type(role(:field, "Cy: left at"), "19:30")
  expect extracts(tab) == 0
  expect doubt_texts(tab) == ["The votes add up to 6, but 5 eligible trustees were present."]
}

test "a time with no am or pm has a doubt that says what to type" {
  tab = open_on(small_meeting(), part: "Attendance")
  type_keys(tab, role(:field, "Cy: left at"), "0 8 3 0")
  tab.click(css("h1"))
  expect first_doubt(tab) == "Cy’s time of leaving couldn’t be read. {type_a_time}"
}
