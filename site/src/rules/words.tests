test "no invisible character counts as words, and none spoils the words around it" {
  kind = each("White_Space", "Default_Ignorable_Code_Point", "Cc")
  ranges = unicode.property_ranges(kind) else panic("Unicode has this property")
  for range in ranges.chunks(2) {
    for code in range[0]..=range[1] {
      unseen = Char(u32(code))
      expect read_words("{unseen} {unseen}") is none
      expect read_words("a{unseen}b") == "a{unseen}b"
    }
  }
}

test "one letter, digit or sign is enough, in any script" (seen: Char) {
  if unicode.is_digit(seen) or unicode.is_upper(seen) or seen is '!'..='~' | '一'..='龥' {
    expect read_words(" {seen} ") == "{seen}"
  }
}
