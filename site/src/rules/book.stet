// The minute book, which holds every meeting that's been recorded in this browser.
import json { Json }
import ./example { hall_meeting }
import ./meeting { Limit, Meeting, Trustee }
import ./seats { office_on }

pub data Filed { key id: Int, meeting: Meeting, is_example: Bool = false }

// There's always a meeting to show.
pub data Book { filed: List<Filed>, next_id: Int } where not filed.is_empty()

pub Book is Json

pub fn first_book() -> Book {
  Book { filed: [Filed { id: 1, meeting: hall_meeting(), is_example: true }], next_id: 2 }
}

// The meeting with this id, or the newest if there's no such meeting any more.
pub fn Book.open_at(self, id: Int) -> Filed {
  @filed.first_where(it => it.id == id) else @filed[@filed.size - 1]
}

pub fn Book.add(edit self, take meeting: Meeting, is_example: Bool = false) -> Int {
  id = @next_id
  @filed.push(Filed { id, meeting, is_example })
  @next_id += 1
  id
}

pub fn Book.remove(edit self, id: Int) {
  if @filed.all(it => it.id == id) { _ = @add(Meeting {}) }
  @filed.retain(it => it.id != id)
}

// The next meeting has the same church, rules and trustees, but nothing of what happened at this
// one.
pub fn meeting_after(last: Meeting) -> Meeting {
  serving = last.trustees.filter(it => office_on(last.date, it) != :term_ended)

  Meeting {
    church: last.church,
    place: last.place,
    secretary: last.secretary,
    constitution: last.constitution,
    trustees: serving.map(it => Trustee {
      id: it.id,
      name: it.name,
      term_start: it.term_start,
      term_end: it.term_end,
      unread: if it.unread.has(:term_end) { Set.of([Limit.term_end]) } else { Set() },
    }),
  }
}
