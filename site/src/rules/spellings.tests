// Ways to type a name that README.md says make no difference, for the models to draw from.
import unicode

table LetterI | text: Str {
  small       | "i"
  dotless     | "ı"
  capital     | "I"
  dotted      | "İ"
  in_two      | "I\u{307}"
}

table Gap  | text: Str {
  one      | " "
  two      | "  "
  no_break | "\u{a0}"
  wide     | "\u{3000}"
  mixed    | "\t\u{200b}\u{2009}"
}

table Unseen  | text: Str {
  nothing     | ""
  zero_width  | "\u{200b}"
  soft_hyphen | "\u{ad}"
  direction   | "\u{200e}"
}

pub data Style { i: LetterI, gap: Gap, unseen: Unseen, is_capitals: Bool, is_curly: Bool }

// `name` is in small letters. What's unseen goes everywhere, even between a letter and its accent.
pub fn Style.typed(self, name: Str) -> Text {
  var typed = "{@unseen.text}"
  for c in name.chars {
    typed.add(match c {
      'i' => "{@i.text}"
      ' ' => "{@gap.text}"
      '\'' if @is_curly => "’"
      else => if @is_capitals { unicode.upper("{c}") } else { "{c}" }
    })

    typed.add(@unseen.text)
  }

  typed
}
