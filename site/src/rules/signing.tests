test "a reason needs ten letters and a name one, in any script, whatever comes between them" {
  letter = each("a", "É", "e\u{301}", "ж", "ع", "क", "李", "𐐀")
  filler = each("", " ", ".", "7", "٧", "😀", "\u{200e}", "\u{3164}")
  unit = "{letter}{filler}"
  expect read_exception(unit.repeat(10), unit) is not none
  expect read_exception(unit.repeat(9), unit) is none
  expect read_exception(unit.repeat(10), filler) is none
}
