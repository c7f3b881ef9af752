// The minute book as it's kept in the browser, and which of its meetings this tab has open.
import storage
import ../rules/book { Book, first_book }
import ../rules/meeting { Numbered }
import ./history

pub const book_key = "minute-book"

// After another tab's change, an old step of Undo would overwrite that tab's work.
live store =
  storage.slot(book_key, first_book(), area: :unsent, on.outside_change: history.forget())

// Each tab keeps its own place in the book.
live bookmark = storage.slot("open-meeting", 0, area: :tab, shows_notice: false)

pub live book = @store.value
pub live open = @book.open_at(@bookmark.value)
pub live is_unreadable = @store.is_unreadable

pub fn change_open_meeting(make_change: pure fn(edit Numbered)) {
  id = @open.id
  @store.change(book => book.change(id, make_change))
}

// Returns the id that it's filed under.
pub fn add_meeting(meeting: Numbered, is_example: Bool) -> Int {
  @store.change(book => book.add(meeting, is_example: is_example))
}

pub fn delete_meeting(id: Int) { @store.change(book => book.remove(id)) }

pub fn replace_book(book: Book) { @store.set(book) }

pub fn move_bookmark(id: Int) { @bookmark.set(id) }

task keep_place {
  restart on @open.id

  // A tab with no bookmark opens the newest meeting, and mustn't jump when another tab adds one.
  move_bookmark(@open.id)

  // An old step of Undo would put one meeting's entries in another.
  history.forget()
}
