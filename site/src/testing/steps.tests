// Steps that any page test may need. The files beside this one have the steps for one subject each,
// ways to read the page, and older saves.
import json
import test_tabs { BrowserTab, open_blank_tab, open_tab }
import ../rules/job { Job }

pub fn click_all(tab: BrowserTab, targets: List<Text>) {
  for target in targets { tab.click(target) }
}

// What the page saves when this is its only job.
pub fn as_saved(job: Job) -> Text { "[{json.encode(job)}]" }

// Opens the page in a browser that has this text where the jobs are saved.
pub fn open_saved(text: Str, browser: Str = "tab") -> BrowserTab {
  tab = open_blank_tab(browser: browser)
  tab.store(:local, "jobs", text)
  tab.visit("/")
  tab
}

// Takes these steps in another tab, while `tab` hears nothing, as when the browser has frozen it.
// Returns what the other tab saved.
pub fn do_unheard(tab: BrowserTab, steps: fn(BrowserTab)) -> ignorable Text? {
  other = open_tab("/", browser: "other")
  other.store(:local, "jobs", tab.stored(:local, "jobs"))
  steps(other)
  saved = other.stored(:local, "jobs")
  tab.store(:local, "jobs", saved, is_heard: false)
  saved
}

pub fn click_unheard(tab: BrowserTab, targets: List<Text>) {
  do_unheard(tab, other => click_all(other, targets))
}
