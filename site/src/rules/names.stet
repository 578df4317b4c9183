// When two names are the same.
//
// For interviewers, the rule is `is_same_person`. But older pages only had `is_same_spelling`,
// which matches fewer names, so they could save two people that the rule would take for one. Those
// jobs must still open, so the narrower match is kept for two things:
//
// - Checking saved jobs as they're read. Each change is held to the rule itself, in jobs.stet.
// - Telling such *saved doubles* apart, so that renaming one leaves the other alone.
import unicode
import ./words { blank_braille }

// Whether two interviewers' names differ only in capitals, spacing, invisible characters, the shape
// of an apostrophe, or the dot on an i.
pub fn is_same_person(a: Str, b: Str) -> Bool {
  claim if is_same_spelling(a, b) { result }

  plain_form(unicode.name_key(a)) == plain_form(unicode.name_key(b))
}

// Ignores capitals, and the spaces around a name. Matching more here could make saves unreadable.
pub fn is_same_spelling(a: Str, b: Str) -> Bool { unicode.name_key(a) == unicode.name_key(b) }

// Skills are matched just as simply, but no save is checked with this, so it's free to change.
pub fn is_same_skill(a: Str, b: Str) -> Bool { unicode.name_key(a) == unicode.name_key(b) }

fn plain_form(key: Str) -> Text {
  var plain = ""
  for c in key.chars {
    if c.is_space() or c == blank_braille {
      plain.push(' ')
    } else if c == '’' {
      plain.push('\'')
    } else if c == 'ı' {
      plain.push('i')
    } else if not unicode.is_default_ignorable(c)
        and unicode.category(c) is not :control | :format {
      plain.push_char(c)
    }
  }

  // In a key, İ has become an i with a second dot.
  unicode.words(unicode.nfd(plain)).join(" ").replace("i\u{307}", "i")
}

expect is_same_spelling("Émile", " émile") and not is_same_spelling("Ada", "Adam")
expect is_same_skill("Débogage", " débogage") and not is_same_skill("Go", "Golf")
