import unicode

// Text that says something. A name or a written exception can't be just spaces.
pub type Words = Text where not it.is_blank(), "can't be blank"

// Unicode counts this as a symbol, though it has no dots.
const blank_braille: Char = '\u{2800}'

fn is_visible(c: Char) -> Bool {
  unicode.is_printable(c)
    and not (c.is_space() or unicode.is_default_ignorable(c) or c == blank_braille)
}

// Returns what was typed without the spaces around it, or none if there's nothing to see. That's
// stricter than `Words`, where a tighter rule could make jobs that are already saved unreadable.
pub fn read_words(typed: Str) -> Words? {
  for c in typed.chars {
    if is_visible(c) { return Words.of(unicode.trim(typed)) }
  }

  none
}

// Unicode counts a few blank fillers as letters, such as U+3164, but they say nothing.
pub fn letter_count(text: Str) -> Int {
  var count = 0
  for c in text.chars {
    if unicode.is_letter(c) and is_visible(c) { count += 1 }
  }

  count
}

// Saved jobs are checked with this, so matching more names here could make them unreadable.
pub fn is_same_name(a: Str, b: Str) -> Bool { unicode.name_key(a) == unicode.name_key(b) }

// Whether two people's names differ only in capitals, spacing, invisible characters, the shape of
// an apostrophe, or the dot on an i.
pub fn look_alike(a: Str, b: Str) -> Bool {
  claim if is_same_name(a, b) { result }

  plain_spelling(unicode.name_key(a)) == plain_spelling(unicode.name_key(b))
}

fn plain_spelling(key: Str) -> Text {
  var plain = ""
  for c in key.chars {
    if c.is_space() or c == blank_braille {
      plain.push(' ')
    } else if c == '’' {
      plain.push('\'')
    } else if c == 'ı' {
      plain.push('i')
    } else if not unicode.is_default_ignorable(c)
        and unicode.category(c) is not :control | :format {
      plain.push_char(c)
    }
  }

  // In a key, İ has become an i with a second dot.
  unicode.words(unicode.nfd(plain)).join(" ").replace("i\u{307}", "i")
}

expect read_words("  Ada ") == "Ada"
expect read_words(" \n\u{a0}\u{200b}") is none
expect read_words("\u{2800}") is none
expect is_same_name("Émile", " émile") and not is_same_name("Ada", "Adam")
