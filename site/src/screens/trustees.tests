import test_tabs { css, open_tab }
import ../page_helpers { doubt_list, open_on, stamps }
import ../rules/small_meeting { small_meeting }

with test_tabs

test "a term's dates decide whether someone was in office, and so whether they count" {
  tab = open_tab("/")
  tab.click("Trustees")
  expect tab.texts(css(".roll .badge:not(.success)")) == ["Term ended"]

  tab.type("Arthur Penrose: last day in office", "2026-11-17")
  tab.type("David Pryce: first day in office", "2026-11-18")
  tab.type("Ruth Calloway: first day in office", "")
  tab.press("tab")
  expect tab.texts(css(".roll .badge:not(.success)")) == ["Not yet in office", "Not known"]

  tab.click("Overview")
  expect tab.texts(css(".total")) == ["5", "5", "6", "5", "4"]
}

test "a new trustee inherits nothing from one who was removed" {
  tab = open_tab("/")
  tab.click("Trustees")
  for name in ["Joan Whitlock", "Arthur Penrose", "Ruth Calloway", "Samuel Ito"] {
    tab.click("Remove {name}")
  }

  tab.type("Add a trustee", "  ")
  expect tab.is_disabled("Add")
  tab.type("Add a trustee", "Nia Reed")
  tab.click("Add")
  expect tab.value("Add a trustee") == "" and tab.is_focused("Add a trustee")
  expect tab.texts(css(".roll .notes p")) == ["Nia Reed’s term has no start."]

  // She has been given Samuel's id, and he had an interest in the last motion.
  tab.click("Overview")
  expect tab.count(css(".lanes .mark.interested")) == 1
}

test "a name that's pasted with a no-break space is still listed twice" {
  tab = open_tab("/")
  tab.click("Trustees")
  tab.type("David Pryce: name", "Margaret\u{a0}Okafor")
  tab.click("Extracts")
  expect tab.count(css(".paper")) == 0 and tab.has_text(css(".doubts"), "is listed twice.")
}

// With Joan left out there are seven in office, and the last motion would have its quorum.
test "a trustee who was typed in, but never added, isn't forgotten" {
  tab = open_tab("/")
  tab.click("Trustees")
  tab.click("Remove Joan Whitlock")
  tab.type("Add a trustee", "Joan Whitlock")
  tab.click("Next: Notice")
  tab.click("Extracts")
  expect tab.count(css(".paper")) == 0

  tab.click("Go to Add a trustee")
  expect tab.is_focused("Add a trustee") and tab.value("Add a trustee") == "Joan Whitlock"
  tab.press("enter")
  expect tab.value("Add a trustee") == "" and tab.value("Joan Whitlock: name") == "Joan Whitlock"
}

test "an absent trustee's first day, typed over a year ahead, is a doubt and makes no quorum" {
  (first_day, stamp) = each(
    ("2024-01-01", "No quorum"),
    ("2042-01-01", "In doubt"),
    ("2027-11-18", "In doubt"),
    ("2027-11-17", "Carried"),
  )

  var meeting = small_meeting()
  (meeting.constitution.share, meeting.motions[0].totals.in_favour) = (:over_half, 3)
  for at in 3..6 { meeting.trustees[at].attendance = :absent }
  tab = open_on(meeting)
  tab.click("Trustees")
  tab.type("Flo: first day in office", first_day)
  expect stamps(tab) == [stamp] and tab.is_visible("No doubts") == (stamp != "In doubt")
  if stamp != "In doubt" { return }

  expect doubt_list(tab)[0] == "Holding up every motion" and doubt_list(tab).size == 2
  tab.click("Go to Flo: first day in office")
  expect tab.is_focused(css("#trustee-6-term_start.doubted"))
}
