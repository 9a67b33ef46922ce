// The factory's own name for a wafer, a lot, a carrier or a station. Names are compared exactly, so
// a stray space would make one thing look like two.
pub type Name = Text
  where 1 <= it.char_count() <= 100, "must have 1 to 100 characters",
    it == it.trim() and not it.chars.any(c => c.is_unsafe_to_print()),
    "can't have control characters, or a space at either end"
