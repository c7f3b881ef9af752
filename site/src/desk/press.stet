// Holds the page still during a press.
//
// A press takes the focus from a box as it begins, and only becomes a click as it ends. The box's
// entry is saved at once, but showing its effects would move the control that's being pressed. So:
//
// 1. `Frame` notices that a button or a finger is down.
// 2. The box sends its entry through `steady_box`, which holds the meeting as it was.
// 3. The page goes on drawing that, as `desk.shown`, and only the box shows the new entry.
// 4. `let_go` ends the hold once the click is over, or at the next change if that comes first.
import browser
import ../rules/field { Field }
import ../rules/meeting { Meeting }
import ../rules/reading { Reading }
import ./shelf

data Still { meeting: Meeting, box: Field }

var is_pressing = false
var still: Still? = none

pub live held_meeting = @still?.meeting
pub live box_being_left = @still?.box

pub fn let_go() { @still = none }

// This has to be the page's outermost element, for press.css to find what's beside it.
pub view Frame(children: view(), ...div) {
  <div class.still={@still is not none} on.mount={watch_presses()} ...>children()</div>
}

// For a box that may send its entry as it loses the focus. `drawn` is its value in `desk.shown`.
pub helper steady_box<T: Copy + Owned + Equal>(field: Field, drawn: T?, on.change: Reading<T>) {
  var sent: T? = none

  pub live value = if @box_being_left == field { @sent } else { drawn }

  pub fn send(reading: Reading<T>) {
    @sent = reading.value()
    shown = copy (@held_meeting else shelf.open.meeting)
    on.change(reading)
    if @is_pressing { @still = Still { meeting: shown, box: field } }
  }
}

// A tap sends a mouse's events too, and that's when it moves the focus.
fn watch_presses() {
  window.on_mousedown(_ => @is_pressing = true, capture: true)
  window.on_mouseup(_ => @is_pressing = false, capture: true)

  // A press that opens a menu of the browser's, or begins a drag, may have no mouseup.
  window.on_mousemove(event => if event.buttons == 0 { @is_pressing = false }, capture: true)
  window.on_keydown(_ => @is_pressing = false, capture: true)
}

task show_what_was_entered {
  run while @still is not none and not @is_pressing

  // The click comes straight after the mouseup, and before any timer.
  await sleep(0ms)
  let_go()
}
