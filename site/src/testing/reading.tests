// Ways for the page tests to read what's showing.
import test_tabs { BrowserTab, css }

pub fn title(tab: BrowserTab) -> Text { tab.texts(css("h1")).join("") }

// The chart's number for each stage, under Drop-outs.
pub fn reached(tab: BrowserTab) -> List<Text> { tab.texts(css(".river strong")) }

pub fn column(tab: BrowserTab, stage: Str) -> List<Text> {
  tab.texts(css("[data-stage={stage}] h3"))
}

pub fn on_card(tab: BrowserTab, name: Str, part: Str) -> Text {
  tab.texts(css("[data-candidate='{name}'] {part}")).join(" ")
}

pub fn openings(tab: BrowserTab) -> Text { tab.texts(css(".openings p")).join("") }
