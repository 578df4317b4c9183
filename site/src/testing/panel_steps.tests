// Ways for the page tests to change and read the interviewers under Setup.
import test_tabs { BrowserTab, css }
import ./steps { click_all }

pub const engineer = "Senior Product Engineer"
pub const support = "Support Team Lead"

pub fn go_to_setup(tab: BrowserTab, job: Str) { click_all(tab, ["Jobs", job, "Setup"]) }

pub fn add_interviewer(tab: BrowserTab, name: Str) {
  tab.type("New interviewer", name)
  tab.click("Add interviewer")
}

pub fn begin_rename(tab: BrowserTab, was: Str, name: Str) {
  tab.click("Rename {was}")
  tab.type("Name", name)
}

pub fn rename(tab: BrowserTab, was: Str, name: Str) {
  begin_rename(tab, was, name)
  tab.click("Save")
}

pub fn panel(tab: BrowserTab) -> List<Text> { tab.texts(css(".interviewer strong")) }
pub fn scorecard_counts(tab: BrowserTab) -> List<Text> { tab.texts(css(".scorecard-count")) }
