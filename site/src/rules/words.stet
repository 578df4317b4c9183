import unicode

// Text that says something. A name or a written exception can't be just spaces.
pub type Words = Text where not it.is_blank(), "can't be blank"

// Returns what was typed without the spaces around it, or none if that leaves nothing.
pub fn read_words(typed: Str) -> Words? { Words.of(unicode.trim(typed)) }

pub fn is_same_name(a: Str, b: Str) -> Bool { unicode.name_key(a) == unicode.name_key(b) }

expect read_words("  Ada ") == "Ada"
expect read_words(" \n\u{a0}\u{200b}") is none
expect is_same_name("Émile", " émile") and not is_same_name("Ada", "Adam")
