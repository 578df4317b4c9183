// An untested skill is never drawn as a low score, wherever it shows.
import test_tabs { BrowserTab, css, open_tab }

with test_tabs

// What the chips say, in the order untested, disputed, below the bar, and at or above it.
fn chips_by_tone(tab: BrowserTab, place: Str) -> List<Text> {
  ["untested", "disputed", "below", "meets"].map(
    name => tab.texts(css("{place} .finding[data-tone={name}]")).join(" ")
  )
}

test "on every screen, only a low level has the tone of one" {
  set_time_limit(120s)
  tab = open_tab("/")
  wen: List<Text> = ["Untested Untested Untested", "", "2.0", "4.0 3.0"]
  expect chips_by_tone(tab, ".legend") == ["Untested", "Disputed", "2.0", "3.5"]
  expect chips_by_tone(tab, "[data-candidate='Wen Zhao']") == wen
  expect tab.attribute(css("[data-candidate='Felix Brandt'] .standing"), "data-tone") == "untested"

  tab.click("Offer: Wen Zhao")
  expect chips_by_tone(tab, ".checks") == ["Untested Untested", "", "2.0", "4.0 3.0"]
  tab.click("Plan an interview")
  expect chips_by_tone(tab, ".next") == ["Untested Untested Untested", "", "", ""]
  expect chips_by_tone(tab, ".findings") == wen
  expect tab.count(css(".findings .scale")) == 3

  tab.click("Close")
  tab.click("Compare")
  expect chips_by_tone(tab, ".tile")[..3]
    == [List.filled(18, "Untested").join(" "), "Disputed", "2.0"]
}

// A page test can't read an element's color, so this one reads the style sheet.
const style_sheet: [u8] = embed "../../style.css"

test "the untested tone is gray" {
  expect style_sheet.contains(`[data-tone="untested"] { --tone: var(--muted-foreground);`)
}
