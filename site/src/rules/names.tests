test "in a name, any space is a space, and any other invisible character is nothing" {
  kind = each("White_Space", "Default_Ignorable_Code_Point", "Cc")
  ranges = unicode.property_ranges(kind) else panic("Unicode has this property")
  for range in ranges.chunks(2) {
    for code in range[0]..=range[1] {
      unseen = Char(u32(code))
      expect is_same_person("{unseen}Li {unseen}Na{unseen}", "Li Na")
      expect is_same_person("Li{unseen}Na", if unseen.is_space() { "Li Na" } else { "LiNa" })
    }
  }
}

// Some Japanese names are written with characters from the private use area.
expect not is_same_person("\u{e000}田", "\u{e001}田")
expect not is_same_person("Ayşe", "Ayse") and not is_same_person("Li Na", "Lina")
