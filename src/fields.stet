// The kinds of value that requests may hold. Each is tested as its request is read.
import unicode

pub type Name = Text
  where it.char_count() <= 100 and not unicode.trim(it).is_empty(), "must be 1 to 100 characters"
