// The kinds of value that requests may hold. Each is tested as its request is read.
import unicode
import server/owned

fn is_filled_in(text: Str, max_chars: Int) -> Bool {
  text.char_count() <= max_chars and not unicode.trim(text).is_empty()
}

pub type Name = Text where is_filled_in(it, 100), "must be 1 to 100 characters"
pub type Address = Text where is_filled_in(it, 200), "must be 1 to 200 characters"
pub type Phone = Text where is_filled_in(it, 50), "must be 1 to 50 characters"

// Languages are matched by their spelling, so "JA" and "ja-JP" are refused.
fn is_language_code(text: Str) -> Bool {
  2 <= text.size <= 3 and text.bytes.all(letter => letter is 'a'..='z')
}

pub type Language = Text where is_language_code(it), "must be a lower-case ISO 639 code, such as ja"
pub type Languages = List<Language> where 1 <= it.size <= 10, "must list 1 to 10 languages"

// How many calls a household can make in one drill. It's 0 unless they volunteer.
pub type MaxCalls = Int where 0 <= it <= 100

// How long a caller has to report their next call. It's at most a day.
pub type CallSeconds = Int where 1 <= it <= 86_400

// A list's `after` and `limit`, from the query string.
pub type Paging = owned.Wanted<500>
