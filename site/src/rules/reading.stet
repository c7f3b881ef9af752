// What the form made of the text in a box. Text that it turns down isn't the same as no text, since
// a blank departure, say, means that a trustee stayed.

pub type Reading<T> = blank | unread | given(T)

pub fn reading_of<T>(take value: T?) -> Reading<T> {
  if take value is some(given) { :given(given) } else { :blank }
}

// This is all that's kept of an entry that has to be filled in, since a blank one is a doubt.
pub fn Reading.value<T: Copy>(self) -> T? {
  if self is :given(value) { value } else { none }
}

// A value that `check` refuses is turned down, like text that doesn't read at all.
pub fn Reading.checked<T, U: Copy>(self, check: fn(T) -> U?) -> Reading<U> {
  claim (result is :blank) == (self is :blank)

  match self {
    :blank => :blank
    :given(value) if check(value) is some(accepted) => :given(accepted)
    else => :unread
  }
}
