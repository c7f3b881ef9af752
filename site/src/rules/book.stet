// The minute book, which holds every meeting that's been recorded in this browser.
import json { Json }
import time { Date }
import ./appearance { name_key }
import ./edits { forget_unlisted, mentions_only_listed }
import ./example { hall_meeting }
import ./meeting { Limit, Meeting, Numbered, Trustee }
import ./seats { office_on }

pub type Filed { pub key id: Int, pub meeting: Meeting, began_as_example: Bool = false }
pub Filed is Json { began_as_example as "is_example" }

pub fn Filed.is_example(self) -> Bool {
  // Another church's record is never passed off as made up.
  claim if result { name_key(@meeting.church) == name_key(example.church) }

  @began_as_example and name_key(@meeting.church) == name_key(example.church)
}

// There's always a meeting to show.
pub type Book { pub readonly filed: List<Filed>, next_id: Int } where not filed.is_empty()
  // Whatever the form does, no trustee in the book shares an id, and so a vote, with another.
  claim @filed.all(it => it.meeting.has_distinct_ids())
  // A change or a deletion finds its meeting by id, and mustn't reach a second one.
  // allow(slow-guard): a church has a few meetings a year.
  claim every later in 0..@filed.size {
    every earlier in 0..later { @filed[earlier].id != @filed[later].id }
  }
  claim @filed.all(it => it.id < @next_id)

pub Book is Json

pub fn first_book() -> Book {
  meeting: Numbered = hall_meeting()
  Book { filed: [Filed { id: 1, meeting, began_as_example: true }], next_id: 2 }
}

// The meeting with this id, or the newest if there's no such meeting any more.
pub fn Book.open_at(self, id: Int) -> Filed {
  @filed.first_where(it => it.id == id) else @filed[@filed.size - 1]
}

pub fn Book.add(edit self, take meeting: Numbered, is_example: Bool = false) -> Int {
  claim @filed
    == old @filed + [Filed { id: result, meeting: old meeting, began_as_example: is_example }]

  id = @next_id
  @filed.push(Filed { id, meeting, began_as_example: is_example })
  @next_id += 1
  id
}

// This does nothing if another tab has just deleted the meeting.
pub fn Book.change(edit self, id: Int, make_change: pure fn(edit Numbered)) {
  claim every other in old @filed { other.id == id or @filed.has(other) }

  // No change leaves an entry that a later trustee would inherit, or that would spoil a copy.
  claim every filed in @filed { filed.id != id or mentions_only_listed(filed.meeting) }

  index = @filed.find_where(it => it.id == id) else return
  var changed: Numbered = copy @filed[index].meeting
  make_change(edit changed)

  // This tab may have named a trustee just as another removed them.
  forget_unlisted(edit changed)
  @filed[index].meeting = changed
}

pub fn Book.remove(edit self, id: Int) {
  claim every other in old @filed { @filed.has(other) == (other.id != id) }

  if @filed.all(it => it.id == id) { _ = @add(Meeting {}) }
  @filed.retain(it => it.id != id)
}

// The next meeting has the same church, rules and trustees, but nothing of what happened at this
// one.
pub fn meeting_after(last: Meeting, today: Date) -> Meeting {
  claim if last.has_distinct_ids() { result.has_distinct_ids() }
  claim result.motions.is_empty() and result.date is none
  claim identical(result.constitution, last.constitution) and result.notice_date is :blank
  claim every trustee in result.trustees {
    trustee.notice == :common and trustee.notice_date is :blank
  }

  claim every trustee in result.trustees {
    trustee.attendance is none and any earlier in last.trustees {
      (earlier.name, earlier.term_start, earlier.term_end)
          == (trustee.name, trustee.term_start, trustee.term_end)
        and earlier.unread.has(:term_end) == trustee.unread.has(:term_end)
    }
  }

  // A trustee who was wrongly left out would lower the quorum, with nothing to show for it.
  claim every earlier in last.trustees {
    result.trustees.any(it => it.id == earlier.id)
      or (last.date is some(day)
        and earlier.term_start is some(start)
        and earlier.term_end is some(end)
        and start <= end < day <= today)
  }

  serving = last.trustees.filter(it => not has_retired(last.date, it, today))

  Meeting {
    church: last.church,
    place: last.place,
    secretary: last.secretary,
    constitution: last.constitution,
    new_trustee: last.new_trustee,
    trustees: serving.map(it => Trustee {
      id: it.id,
      name: it.name,
      term_start: it.term_start,
      term_end: it.term_end,
      unread: if it.unread.has(:term_end) { Set.of([Limit.term_end]) } else { Set() },
    }),
  }
}

// A date that's in doubt may be a slip, so it takes nobody off the list.
fn has_retired(date: Date?, trustee: Trustee, today: Date) -> Bool {
  (some(day), some(start), some(end)) =
    (date, trustee.term_start, trustee.term_end) else return false
  office_on(day, trustee) == :term_ended and start <= end and day <= today
}
