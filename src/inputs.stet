// What several routes read from their requests.
import error
import time { Date }
import unicode
import server/owned

// Names, notes and references are only checked in requests. What's saved is read as plain text,
// since it may be from before a rule came in.
pub type Name = Text
  where it.char_count() <= 200 and not it.chars.all(is_unseen), "must have 1 to 200 characters"

pub type Note = Text
  where it.char_count() <= 1000 and not it.chars.all(is_unseen), "must have 1 to 1000 characters"

// What people know a contract or a document by. It's compared exactly, so stray characters that
// can't be seen are refused.
pub type Reference = Text
  where 1 <= it.char_count() <= 100
      and it == unicode.trim_where(it, is_unseen)
      and not it.chars.any(is_control),
    "must have 1 to 100 characters, with no space or invisible one at an end, and no control one"

fn is_control(c: Char) -> Bool { unicode.category(c) == :control }

const blank_braille: Char = '\u{2800}'

fn is_unseen(c: Char) -> Bool {
  c.is_space()
    or unicode.is_default_ignorable(c)
    or unicode.category(c) is :control | :format
    or c == blank_braille
}

// Reads a list's `after` and `limit` from the query string.
pub type Paging = owned.Wanted<100>

pub fn today() -> Date { time.date(Clock.now()) }

// Only what has already happened is recorded.
pub fn check_has_come(field: Str, day: Date) {
  if day > today() {
    fail error.with_field(
      error.bad_request("That date hasn't come yet.", code: "future_date"),
      field,
    )
  }
}

// Checks the date of something that happened under a contract.
pub fn check_dated(dated: Date, signed_on: Date) {
  check_has_come("dated", dated)
  if dated < signed_on {
    fail error.conflict("That date is before the contract was signed.", code: "before_signing")
  }
}
