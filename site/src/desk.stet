// The meeting that's open, and all that follows from it. Every change to it goes through `change`.
import locale
import storage
import time { Date }
import ./rules/book { first_book }
import ./rules/extract { issue_all }
import ./rules/meeting { Meeting, Motion, MotionId, Trustee, TrusteeId }
import ./rules/meeting_doubts { meeting_doubts }
import ./rules/verdict { judge_all }

live store = storage.slot("minute-book", first_book(), area: :unsent)

// Each tab keeps its own place in the book.
live bookmark = storage.slot("open-meeting", 0, area: :tab, shows_notice: false)

pub var today = local_today()

pub live book = @store.value
pub live is_unreadable = @store.is_unreadable
pub live open = @book.open_at(@bookmark.value)
pub live meeting = @open.meeting
pub live verdicts = judge_all(@meeting, @today)
pub live extracts = issue_all(@meeting, @today)
pub live general_doubts = meeting_doubts(@meeting, @today)
pub live doubts = @general_doubts + @verdicts.flat_map(verdict => verdict.doubts)

pub fn change(make_change: pure fn(edit Meeting)) {
  id = @open.id
  @store.change(book => if edit book.filed.first_where(it => it.id == id) is some(filed) {
    make_change(edit filed.meeting)
  })
}

// This does nothing if another tab has just removed the trustee.
pub fn change_trustee(id: TrusteeId, make_change: pure fn(edit Trustee)) {
  change(meeting => if edit meeting.trustee(id) is some(trustee) { make_change(edit trustee) })
}

pub fn change_motion(id: MotionId, make_change: pure fn(edit Motion)) {
  change(meeting => if edit meeting.motions.first_where(it => it.id == id) is some(motion) {
    make_change(edit motion)
  })
}

pub fn turn_to(id: Int) { @bookmark.set(id) }

pub fn file_meeting(meeting: Meeting, is_example: Bool = false) {
  turn_to(@store.change(book => book.add(meeting, is_example: is_example)))
}

pub fn delete_meeting(id: Int) { @store.change(book => book.remove(id)) }

// A tab with no bookmark opens the newest meeting, and mustn't jump when another tab adds one.
task keep_place {
  restart on @open.id

  @bookmark.set(@open.id)
}

// A record that's begun the night before a meeting may still be open the next day.
task follow_the_calendar {
  loop {
    await sleep(1m)
    @today = local_today()
  }
}

fn local_today() -> Date {
  locale.local_date(Clock.now()) else panic("the clock is out of range")
}
