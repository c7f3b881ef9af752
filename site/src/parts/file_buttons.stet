// Saving a meeting to a file, and opening one.
import browser
import icons { Icon }
import uploads
import widgets/toasts
import ../desk
import ../navigation
import ../rules/record_file

pub view FileButtons() {
  <button
    class="ghost"
    aria-label="Save a copy"
    data-tip="Download this meeting as a file"
    on.click={save_copy()}
  >
    <Icon name={icons.download}/><span class="wide-only">"Save a copy"</span>
  </button>
  <uploads.FileButton
    class="ghost"
    aria-label="Open a copy"
    data-tip="Open a meeting from a file"
    accept=".json"
    multiple={false}
    on.files={for file in value { open_copy(file) }}
  >
    <Icon name={icons.folder_open}/><span class="wide-only">"Open a copy"</span>
  </uploads.FileButton>
}

fn save_copy() {
  meeting = desk.latest
  Files.download(File([record_file.write(meeting)], record_file.name_for(meeting)))
}

// The file becomes a meeting of its own, so opening one never overwrites anything.
action open_copy(file: File) {
  queue if running

  if await Files.read_text(file) is some(text) and record_file.read(text) is some(meeting) {
    desk.file_meeting(meeting)
    navigation.show(:overview)
    toasts.show("Opened, and added to your meetings.", kind: :success)
  } else {
    toasts.show("That isn’t a record from this page, or it’s damaged.", kind: :error)
  }
}
