// The page's frame: the masthead, the tabs, and whichever part of the record is showing.
import icons { Icon }
import site
import widgets/dialog
import widgets/shortcuts { Command }
import widgets/tabs
import widgets/toasts
import widgets/tooltips
import ./desk
import ./desk/damaged
import ./desk/history
import ./desk/press
import ./desk/shelf
import ./navigation { Part }
import ./parts/damaged_books { DamagedBooks }
import ./parts/doubt_list { DoubtList }
import ./parts/file_buttons { FileButtons }
import ./parts/meeting_menu { MeetingMenu, Welcome }
import ./screens/attendance { AttendanceSheet }
import ./screens/trustees { Trustees }
import ./screens/extracts { Extracts }
import ./screens/full_record { FullRecord }
import ./screens/motions { Motions }
import ./screens/notices { Notices }
import ./screens/details { Details }
import ./screens/overview { Overview }

const config = site.Config { base: "./", language: "en-GB" }

// A meeting is never deleted without a yes, even one that can't be read.
claim before shelf.delete_meeting(_) { dialog.confirm returned true }
claim before damaged.discard(_) { dialog.confirm returned true }

// No screen goes round the desk to change a meeting, or writes over the whole book.
claim never uses shelf.change_open_meeting except [desk.change, desk.undo, desk.redo]
claim never uses shelf.replace_book except [damaged.discard]

type Shortcut = undo | redo

const commands: List<Command<Shortcut>> = [
  Command { id: :undo, label: "Undo", keys: "mod+z" },
  Command { id: :redo, label: "Redo", keys: "mod+shift+z" },
]

view Page() {
  var listener = shortcuts.Listener()

  fn take_shortcut(key: KeyEvent) {
    shortcut = @listener.press(key, commands) else return
    match shortcut {
      :undo => desk.undo()
      :redo => desk.redo()
    }
  }

  <press.Frame class="page" on.keydown={take_shortcut(event)} on.focusout={history.end_typing()}>
    <Masthead/>
    <main>
      <DamagedBooks/>
      <Welcome/>
      <tabs.Tabs
        id="parts"
        aria-label="Parts of the record"
        items={Part.all}
        selected={navigation.part}
        on.select={navigation.show(value)}
      >
        view label(part) { <TabLabel part={part}/> }
      </tabs.Tabs>
      <div class="workspace" key={shelf.open.id}>
        <tabs.Panel id="parts" class="part">
          match navigation.part {
            :overview => <Overview/>
            :details => <Details/>
            :trustees => <Trustees/>
            :notice => <Notices meeting={desk.shown}/>
            :attendance => <AttendanceSheet/>
            :motions => <Motions/>
            :extracts => <Extracts/>
            :record => <FullRecord/>
          }
          <Onward/>
        </tabs.Panel>
        <DoubtList/>
      </div>
    </main>
    <dialog.ConfirmDialog/>
    <toasts.ToastList/>
    <tooltips.Tooltips/>
  </press.Frame>
}

view Masthead() {
  <header id="masthead" class="masthead dark">
    <img src="window.svg" alt="" width="44" height="72"/>
    <hgroup>
      <p class="eyebrow">"Trustees’ Resolution Record"</p>
      <h1>{desk.shown.shown_church()}</h1>
      <p>{desk.shown.dateline()}</p>
    </hgroup>
    <div class="row">
      <button
        class="ghost icon"
        aria-label="Undo"
        data-tip="Undo"
        disabled={not history.can_undo}
        on.click={desk.undo()}
      >
        <Icon name={icons.undo_2}/>
      </button>
      <button
        class="ghost icon"
        aria-label="Redo"
        data-tip="Redo"
        disabled={not history.can_redo}
        on.click={desk.redo()}
      >
        <Icon name={icons.redo_2}/>
      </button>
      <FileButtons/>
      <MeetingMenu/>
    </div>
  </header>
}

view Onward() {
  next = Part.all.get(Int(navigation.part) + 1) else return

  <button class="onward screen-only" on.click={navigation.jump_to(next)}>
    "Next: {next.label}"<Icon name={icons.arrow_right}/>
  </button>
}

view TabLabel(part: Part) {
  doubts = desk.doubts.count(doubt => navigation.part_with(doubt.field) == part)

  {part.label}
  if doubts > 0 { <span class="pending" aria-hidden="true">"{doubts}"</span> }
}
