// What several routes read from their requests.
import error
import time { Date }
import unicode
import server/owned

pub type Name = Text
  where it.char_count() <= 200 and not it.is_blank(), "must have 1 to 200 characters"

// What people know a contract or a document by. It's compared exactly, so stray spaces are refused.
pub type Reference = Text
  where 1 <= it.char_count() <= 100 and it == unicode.trim_where(it, is_unseen),
    "must have 1 to 100 characters, with no spaces around them"

fn is_unseen(c: Char) -> Bool { c.is_space() or unicode.is_default_ignorable(c) }

pub type Note = Text
  where it.char_count() <= 1000 and not it.is_blank(), "must have 1 to 1000 characters"

// Reads a list's `after` and `limit` from the query string.
pub type Paging = owned.Wanted<100>

pub fn today() -> Date { time.date(Clock.now()) }

// Only what has already happened is recorded.
pub fn check_has_come(field: Str, day: Date) {
  if day > today() {
    fail error.with_field(
      error.bad_request("That date hasn't come yet.", code: "future_date"),
      field,
    )
  }
}

// Checks the date of something that happened under a contract.
pub fn check_dated(dated: Date, signed_on: Date) {
  check_has_come("dated", dated)
  if dated < signed_on {
    fail error.conflict("That date is before the contract was signed.", code: "before_signing")
  }
}
