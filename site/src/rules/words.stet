import unicode

// Text that says something. A name or a written exception can't be just spaces.
pub type Words = Text where not it.is_blank(), "can't be blank"

// Unicode counts this as a symbol, though it has no dots.
internal const blank_braille: Char = '\u{2800}'

fn is_visible(c: Char) -> Bool {
  unicode.is_printable(c)
    and not (c.is_space() or unicode.is_default_ignorable(c) or c == blank_braille)
}

// Returns what was typed without the spaces around it, or none if there's nothing to see. That's
// stricter than `Words`, where a tighter rule could make jobs that are already saved unreadable.
pub fn read_words(typed: Str) -> Words? {
  for c in typed.chars {
    if is_visible(c) { return Words.of(unicode.trim(typed)) }
  }

  none
}

// Unicode counts a few blank fillers as letters, such as U+3164, but they say nothing.
pub fn letter_count(text: Str) -> Int {
  var count = 0
  for c in text.chars {
    if unicode.is_letter(c) and is_visible(c) { count += 1 }
  }

  count
}

expect read_words("  Ada ") == "Ada"
expect read_words(" \n\u{a0}\u{200b}") is none
expect read_words("\u{2800}") is none
