// A notice for each saved book that couldn't be read, which stays until its text is discarded.
import browser
import widgets/dialog
import ../desk/damaged

pub view DamagedBooks() {
  for index, text in damaged.texts key text {
    <div class="damaged alert danger screen-only" role="alert">
      <p>
        if damaged.texts.size > 1 { <b>"{index + 1} of {damaged.texts.size}. "</b> }
        "Meetings that were saved in this browser couldn’t be read. Their text is kept until you discard it. If you have a copy in a file, use “Open a copy”."
      </p>
      <button on.click={Files.download(File([text], "unreadable-meetings.txt"))}>
        "Download the text"
      </button>
      <button on.click={ask_to_discard(text)}>"Discard it…"</button>
    </div>
  }
}

action ask_to_discard(text: Text) {
  skip if running

  if await dialog.confirm(
    "Discard the unreadable text?",
    detail: "The meetings in it will be erased from this browser. That can’t be undone.",
    accept: "Discard",
    is_destructive: true,
  ) {
    damaged.discard(text)
  }
}
