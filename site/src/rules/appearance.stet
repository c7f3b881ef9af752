// How typed text looks to a reader: whether an entry is blank, and whether two names are the same.
//
// The two rules have different ideas of what's invisible, and both have to stay. They part over the
// control and format characters that Unicode doesn't mark as ignorable, which may be drawn as a box
// or a sign, as U+0600 is. An entry is blank only if nothing at all is drawn for it, so those fill
// it in. But they never make another name, since taking one person for two can make a quorum, while
// taking two for one only raises a doubt or leaves a line to sign unnamed.
import unicode

// Unlike `is_blank`, this sees through the spaces and invisible marks that come with pasted text.
pub fn is_empty_entry(text: Str) -> Bool {
  for letter in text.chars {
    if not letter.is_space() and not unicode.is_default_ignorable(letter) { return false }
  }

  true
}

// Names have the same key if they differ only in case, spaces, invisible marks or punctuation.
pub fn name_key(name: Str) -> Text {
  var plain = ""
  for letter in name.chars {
    if not is_unseen(letter) and not is_punctuation(letter) { plain.push_char(letter) }
  }

  unicode.name_key(plain)
}

fn is_unseen(letter: Char) -> Bool {
  letter.is_space()
    or unicode.is_default_ignorable(letter)
    or unicode.category(letter) is :control | :format
}

// Unicode files some hyphens and apostrophes as symbols, and even as letters. The modifier symbols
// are the accents that stand alone, such as ` and ´.
fn is_punctuation(letter: Char) -> Bool {
  category = unicode.category(letter)
  is_minus = letter is '\u{2212}' | '\u{207b}' | '\u{208b}'
  is_apostrophe = letter is '\u{2b9}'..='\u{2bf}' | '\u{2c8}' | '\u{2ca}' | '\u{2cb}' | '\u{2ee}'
    | '\u{374}' | '\u{559}' | '\u{7f4}' | '\u{7f5}' | '\u{a78b}' | '\u{a78c}'
  category.label.starts_with("P") or category == :modifier_symbol or is_minus or is_apostrophe
}
