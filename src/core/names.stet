// The factory's own names for wafers, lots, carriers and stations. They're compared exactly, so a
// character that can't be seen would make one thing look like two.
//
// Both types refuse a plain space at either end. Only NewName also refuses the rarer characters
// that can't be seen there, such as a no-break space, since saved records may already have those.
import unicode

// For a name that refers to a saved record. Every name that has ever been accepted has to pass.
pub type Name = Text
  where 1 <= it.char_count() <= 100, "must have 1 to 100 characters",
    it == it.trim() and not it.chars.any(c => c.is_unsafe_to_print()),
    "can't have control characters, or a space at either end"

// For a name that a report may be the first to use. Any stricter rule belongs here.
pub type NewName = Name
  where not has_unseen_end(it), "can't have a space or a format character at either end"

fn has_unseen_end(name: Str) -> Bool {
  chars = name.char_list()
  [chars.first(), chars.last()].any(end => end is some(c) and is_unseen(c))
}

// `is_space` knows all of Unicode's spaces, where Name's `trim` only knows ASCII's. The format
// characters include the spaces that have no width, and the soft hyphen.
fn is_unseen(c: Char) -> Bool { c.is_space() or unicode.category(c) == :format }
