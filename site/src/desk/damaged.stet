// The saved books that couldn't be read. Each one's text is kept until it's discarded.
import storage
import ./shelf { book_key }

pub var texts: List<Text> = []

live other_tabs = storage.watch(book_key, on.outside_change: find_texts())

pub fn discard(text: Str) {
  book = copy shelf.book
  for place in places() {
    if Storage.get(:unsent, place) != text { continue }
    _ = Storage.set(:unsent, place, none)

    // If there was no room to set the text aside, the changes since then are yet to be saved.
    if place == book_key { shelf.replace_book(book) }
  }

  find_texts()
}

// An unreadable text stays in the book's place until the next save. The slot then sets it aside, as
// "minute-book.unread", "minute-book.unread.2" and so on.
fn places() -> List<Text> {
  var keys = Storage.keys(:unsent).filter(it => it.starts_with("{book_key}.unread"))
  if shelf.is_unreadable { keys.push(book_key) }
  keys
}

fn find_texts() {
  @texts = Set.of(places().filter_map(it => Storage.get(:unsent, it))).keys()
}

task look_for_damage {
  restart on shelf.book, shelf.is_unreadable

  find_texts()
}
