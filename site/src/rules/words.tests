test "no invisible character counts as words, and none spoils the words around it" {
  kind = each("White_Space", "Default_Ignorable_Code_Point", "Cc")
  ranges = unicode.property_ranges(kind) else panic("Unicode has this property")
  for range in ranges.chunks(2) {
    for code in range[0]..=range[1] {
      unseen = Char(u32(code))
      expect read_words("{unseen} {unseen}") is none
      expect read_words("a{unseen}b") == "a{unseen}b"
    }
  }
}

test "one letter, digit or sign is enough, in any script" (seen: Char) {
  if unicode.is_digit(seen) or unicode.is_upper(seen) or seen is '!'..='~' | '一'..='龥' {
    expect read_words(" {seen} ") == "{seen}"
  }
}

test "in a name, any space is a space, and any other invisible character is nothing" {
  kind = each("White_Space", "Default_Ignorable_Code_Point", "Cc")
  ranges = unicode.property_ranges(kind) else panic("Unicode has this property")
  for range in ranges.chunks(2) {
    for code in range[0]..=range[1] {
      unseen = Char(u32(code))
      expect look_alike("{unseen}Li {unseen}Na{unseen}", "Li Na")
      expect look_alike("Li{unseen}Na", if unseen.is_space() { "Li Na" } else { "LiNa" })
    }
  }
}

// Some Japanese names are written with characters from the private use area.
expect not look_alike("\u{e000}田", "\u{e001}田")
expect not look_alike("Ayşe", "Ayse") and not look_alike("Li Na", "Lina")
