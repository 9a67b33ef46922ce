// The factory's own name for a wafer, a lot, a carrier or a station. Names are compared exactly, so
// a stray space would make one thing look like two.
pub type Name = Text
  where 1 <= it.char_count() <= 100, "must have 1 to 100 characters",
    it == it.trim() and not it.chars.any(c => c.is_unsafe_to_print()),
    "can't have control characters, or a space at either end"

// For a name that a report may be the first to use. Saved records may have names that this refuses,
// so use Name to refer to one of those.
pub type NewName = Name where not has_space_at_an_end(it), "can't have a space at either end"

fn has_space_at_an_end(name: Str) -> Bool {
  chars = name.char_list()
  [chars.first(), chars.last()].any(end => end is some(c) and is_any_space(c))
}

// `is_space` leaves out the two that have no width. The second is also the byte order mark.
fn is_any_space(c: Char) -> Bool { c.is_space() or c is '\u{200b}' | '\u{feff}' }
