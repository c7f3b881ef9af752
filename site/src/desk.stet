// The meeting that's open, and all that follows from it. Every change to it goes through `change`.
import locale
import storage
import time { Date }
import ./rules/example { hall_meeting }
import ./rules/extract { issue_all }
import ./rules/meeting { Meeting, Motion, MotionId, Trustee, TrusteeId }
import ./rules/meeting_doubts { meeting_doubts }
import ./rules/verdict { judge_all }

live store = storage.slot("meeting", hall_meeting(), area: :unsent)

pub var today = local_today()

pub live meeting = @store.value
pub live verdicts = judge_all(@meeting, @today)
pub live extracts = issue_all(@meeting, @today)
pub live general_doubts = meeting_doubts(@meeting, @today)
pub live doubts = @general_doubts + @verdicts.flat_map(verdict => verdict.doubts)

pub fn change(make_change: pure fn(edit Meeting)) { @store.change(make_change) }

// This does nothing if another tab has just removed the trustee.
pub fn change_trustee(id: TrusteeId, make_change: pure fn(edit Trustee)) {
  change(meeting => if edit meeting.trustee(id) is some(trustee) { make_change(edit trustee) })
}

pub fn change_motion(id: MotionId, make_change: pure fn(edit Motion)) {
  change(meeting => if edit meeting.motions.first_where(it => it.id == id) is some(motion) {
    make_change(edit motion)
  })
}

// A record that's begun the night before a meeting may still be open the next day.
task follow_the_calendar {
  loop {
    await sleep(1m)
    @today = local_today()
  }
}

fn local_today() -> Date {
  locale.local_date(Clock.now()) else panic("the clock is out of range")
}
