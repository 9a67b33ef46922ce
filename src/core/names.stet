import unicode

// The factory's own name for a wafer, a lot, a carrier or a station. Names are compared exactly, so
// a stray space would make one thing look like two.
pub type Name = Text
  where 1 <= it.char_count() <= 100, "must have 1 to 100 characters",
    it == it.trim() and not it.chars.any(c => c.is_unsafe_to_print()),
    "can't have control characters, or a space at either end"

// For a name that a report may be the first to use. Saved records may have names that this refuses,
// so use Name to refer to one of those.
pub type NewName = Name
  where not has_unseen_end(it), "can't have a space or a format character at either end"

fn has_unseen_end(name: Str) -> Bool {
  chars = name.char_list()
  [chars.first(), chars.last()].any(end => end is some(c) and is_unseen(c))
}

// The format characters include the spaces that have no width, and the soft hyphen.
fn is_unseen(c: Char) -> Bool { c.is_space() or unicode.category(c) == :format }
