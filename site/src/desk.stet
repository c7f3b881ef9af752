// The meeting that's open, and all that follows from it. Every change to it goes through `change`.
import browser
import locale
import storage
import time
import extra/undo { History }
import ./navigation { Part }
import ./rules/field { Field }
import ./rules/book { first_book }
import ./rules/doubt_groups { group_business_doubts }
import ./rules/edits
import ./rules/extract { issue_all }
import ./rules/meeting { Meeting, Motion, MotionId, Numbered, Trustee, TrusteeId }
import ./rules/meeting_doubts { meeting_doubts }
import ./rules/verdict { judge_all }
import ./rules/when { Now, minute_of }

const book_key = "minute-book"

live store =
  storage.slot(book_key, first_book(), area: :unsent, on.outside_change: forget_history())

// Each tab keeps its own place in the book.
live bookmark = storage.slot("open-meeting", 0, area: :tab, shows_notice: false)

// The text of each saved book that couldn't be read.
pub var damaged: List<Text> = []
live other_tabs = storage.watch(book_key, on.outside_change: find_damaged())

pub var now = read_clock()

// A step remembers where its change was made, so that Undo can show what it has taken back.
data Step { meeting: Meeting, part: Part, motion: MotionId? }

var history = History<Step>.new(max_steps: 200)
var typing: Field? = none
var last_typed: Field? = none

// A press takes the focus from a box as it begins, and only becomes a click as it ends. The box's
// entry is recorded at once, but showing its effects would move the control that's being pressed.
// So the page goes on showing the meeting as it was, until the click is over.
data Still { meeting: Meeting, box: Field }

var is_pressing = false
var still: Still? = none

pub live book = @store.value
pub live open = @book.open_at(@bookmark.value)

// This is what the page shows. Whatever acts on the meeting at a click needs `open.meeting`.
pub live meeting = @still?.meeting else @open.meeting
pub live box_being_left = @still?.box

pub live verdicts = judge_all(@meeting, @now)
pub live extracts = issue_all(@meeting, @now)
pub live doubts_of_meeting = meeting_doubts(@meeting, @now.day)
pub live doubts_of_business = group_business_doubts(@meeting, @verdicts)

pub live doubts = @doubts_of_meeting
  + @doubts_of_business.flat_map(group => group.doubts)
  + @verdicts.flat_map(verdict => verdict.motion_doubts)

pub live can_undo = @history.can_undo()
pub live can_redo = @history.can_redo()

pub fn change(make_change: pure fn(edit Numbered)) {
  // The timer is late if the device has been asleep, and this change may be the time of a vote.
  @now = read_clock()

  before = here()
  save(make_change)
  if @open.meeting == before.meeting { return }
  if @typing is none or @typing != @last_typed { @history.record(before) }
  @last_typed = @typing
}

// A run of keystrokes in one field is undone as one step.
pub fn type_in(field: Field, make_change: fn()) {
  @typing = field
  make_change()
  @typing = none
}

// The run ends when the field is left, or a later slip there would be undone along with it.
pub fn end_typing() { @last_typed = none }

// This is for any change that a box may send as it loses the focus.
pub fn leave_box(box: Field, make_change: fn()) {
  shown = copy @meeting
  make_change()
  if @is_pressing { @still = Still { meeting: shown, box } }
}

pub fn undo() {
  var step = here()
  if @history.undo(edit step) { return_to(step) }
}

pub fn redo() {
  var step = here()
  if @history.redo(edit step) { return_to(step) }
}

fn here() -> Step {
  Step { meeting: @open.meeting, part: navigation.part, motion: navigation.motion }
}

fn return_to(step: Step) {
  save(it => it = step.meeting)
  @last_typed = none
  navigation.return_to(step.part, step.motion)
}

// Old steps would overwrite another tab's work, or put one meeting's entries in another.
fn forget_history() {
  @history.clear()
  @last_typed = none
}

fn save(make_change: pure fn(edit Numbered)) {
  @still = none
  id = @open.id
  @store.change(book => book.change(id, make_change))
}

pub fn change_trustee(id: TrusteeId, make_change: pure fn(edit Trustee)) {
  change(meeting => edits.change_trustee(edit meeting, id, make_change))
}

pub fn change_motion(id: MotionId, make_change: pure fn(edit Motion)) {
  change(meeting => edits.change_motion(edit meeting, id, make_change))
}

pub fn turn_to(id: Int) {
  @still = none
  @bookmark.set(id)
}

pub fn file_meeting(meeting: Numbered, is_example: Bool = false) {
  turn_to(@store.change(book => book.add(meeting, is_example: is_example)))
}

pub fn delete_meeting(id: Int) { @store.change(book => book.remove(id)) }

// An unreadable text stays in the book's place until the next save. The slot then sets it aside, as
// "minute-book.unread", "minute-book.unread.2" and so on.
fn damaged_keys() -> List<Text> {
  var keys = Storage.keys(:unsent).filter(it => it.starts_with("{book_key}.unread"))
  if @store.is_unreadable { keys.push(book_key) }
  keys
}

fn find_damaged() {
  @damaged = Set.of(damaged_keys().filter_map(it => Storage.get(:unsent, it))).keys()
}

pub fn discard_damaged(text: Str) {
  shown = copy @book
  for place in damaged_keys() {
    if Storage.get(:unsent, place) != text { continue }
    _ = Storage.set(:unsent, place, none)

    // If there was no room to set the text aside, the changes since then are yet to be saved.
    if place == book_key { @store.set(shown) }
  }

  find_damaged()
}

task look_for_damage {
  restart on @book, @store.is_unreadable

  find_damaged()
}

// A tab with no bookmark opens the newest meeting, and mustn't jump when another tab adds one.
task keep_place {
  restart on @open.id

  @bookmark.set(@open.id)
  forget_history()
}

// A tap sends a mouse's events too, and that's when it moves the focus.
pub fn watch_presses() {
  window.on_mousedown(_ => @is_pressing = true, capture: true)
  window.on_mouseup(_ => @is_pressing = false, capture: true)

  // A press that opens a menu of the browser's, or begins a drag, may have no mouseup.
  window.on_mousemove(event => if event.buttons == 0 { @is_pressing = false }, capture: true)
  window.on_keydown(_ => @is_pressing = false, capture: true)
}

task show_what_was_entered {
  run while @still is not none and not @is_pressing

  // The click comes straight after the mouseup, and before any timer.
  await sleep(0ms)
  @still = none
}

// This wakes as each minute begins, since a vote in the current minute is no doubt.
task follow_the_clock {
  loop {
    await sleep(1m - Duration.from_ms(Clock.now().ms().floor_mod(60_000)))
    @now = read_clock()
  }
}

fn read_clock() -> Now {
  moment = Clock.now()
  local = moment + (locale.utc_offset(moment) else panic("the device has no time zone"))
  Now { day: time.date(local), minute: minute_of(time.time_of_day(local)) }
}
