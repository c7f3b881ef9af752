import json
import test_tabs { BrowserTab, css, open_tab, role, wait }
import ../page_helpers { open_book, saved_book, store_book }
import ../rules/book { first_book }

with test_tabs

fn damaged_book() -> Text { json.encode(first_book()).replace(`"David Pryce"`, "7") }

fn start_record(tab: BrowserTab) {
  tab.click("Start your own record")
  tab.type("Church", "Zion Chapel")
}

// What each of the notices gives as its download.
fn offered(tab: BrowserTab) -> List<Text> {
  var found = List<Text>()
  for place in 1..=tab.count(css(".damaged")) {
    wait(1s)  // A browser drops the eleventh download in a second.
    tab.click(css(".damaged:nth-child({place}) button", text: "Download the text"))
    found.push((tab.downloads().last() else panic("nothing was downloaded")).text())
  }

  found
}

fn discard_first(tab: BrowserTab, answer: Str = "Discard") {
  tab.click(css(".damaged:first-child button", text: "Discard it…"))
  tab.click(role(:button, answer))
}

test "a damaged book can be downloaded until it's discarded" {
  tab = open_book(damaged_book())
  start_record(tab)
  tab.reload()
  expect offered(tab) == [damaged_book()]

  discard_first(tab, answer: "Cancel")
  expect offered(tab) == [damaged_book()]

  record = saved_book(tab)
  discard_first(tab)
  expect offered(tab).is_empty()
  tab.reload()
  wait(5s)
  expect offered(tab).is_empty() and tab.texts(css("h1")) == ["Zion Chapel"]
  expect saved_book(tab) == record
}

type Event = damage(Text) | unheard_damage(Text) | change | reload | discard
type Events = List<(Bool, Event)> where it.size <= 8

test "every text that couldn't be read is offered in every tab, until it's discarded" (
  events: Events,
) {
  set_time_limit(5m)
  tabs = [open_tab("/"), open_tab("/")]

  // Damage overwrites whatever is in the book's place, even if that was damaged too.
  var in_place: Text? = none, set_aside = List<Text>()
  for index, (is_first, event) in events {
    tab = tabs[if is_first { 0 } else { 1 }]
    if event is :damage(noise) | :unheard_damage(noise) {
      text = "{noise} is no book\r\n"
      store_book(tab, text, is_heard: event is :damage(_))
      in_place = text
    }

    match event {
      :change | :unheard_damage(_) => {
        tab.click(role(:tab, "Meeting & rules"))
        tab.type(role(:field, "Place"), "Room {index}")
        if in_place.take() is some(text) { set_aside.push(text) }
      }
      :reload => tab.reload()
      :discard if offered(tab).first() is some(first) => {
        discard_first(tab)
        set_aside.retain(it => it != first)
        if in_place == first { in_place = none }
      }
      else => {}
    }

    kept = Set.of(set_aside + [in_place].filter_map(it => it))
    for either in tabs { expect offered(either).sorted() == kept.keys().sorted() }
  }
}

test "discarding a text that there was no room to set aside keeps the new record" {
  tab = open_book(damaged_book())
  tab.set_storage_full(true)
  start_record(tab)
  expect offered(tab) == [damaged_book()]

  tab.set_storage_full(false)
  discard_first(tab)
  expect tab.texts(css("h1")) == ["Zion Chapel"]

  // There was no room for the tab's bookmark either, so a reload opens the example.
  tab.reload()
  tab.click("Meetings")
  expect offered(tab).is_empty() and tab.is_visible("Zion Chapel, no date yet")
}
