// Ways for the page tests to make and read bookings. Their clock starts at 09:00 on `monday`.
import test_tabs { BrowserTab, css, open_tab }
import ./steps { click_all }

pub const monday = "2027-03-01"
pub const tuesday = "2027-03-02"

pub const felix_with_jonas = "Jonas Weber with Felix Brandt"
pub const felix_time = "Tuesday 2 March 2027, 10:00 to 10:30"

pub fn enter_time(tab: BrowserTab, date: Str, time: Str) {
  tab.type("Date", date)
  tab.type("Start time", time)
}

// Books an interviewer's part of the proposal that's showing.
pub fn book(tab: BrowserTab, interviewer: Str, date: Str, time: Str) {
  tab.click("Book {interviewer}")
  enter_time(tab, date, time)
  tab.click("Save booking")
}

// Leaves his profile open.
pub fn with_felix_booked() -> BrowserTab {
  tab = open_tab("/")
  tab.click("Felix Brandt")
  book(tab, "Jonas Weber", tuesday, "10:00")
  tab
}

// Opens Noor's form with Jonas, who isn't the one proposed once Felix has him.
pub fn start_noor_with_jonas(tab: BrowserTab) {
  click_all(tab, ["Noor Haddad", "Book Maya Okafor"])
  tab.type("Interviewer", "Jonas Weber")
}

pub fn booked(tab: BrowserTab) -> List<Text> { tab.texts(css(".booking h4")) }
pub fn times(tab: BrowserTab) -> List<Text> { tab.texts(css(".booking .when")) }
pub fn choices(tab: BrowserTab) -> List<Text> { tab.texts(css("[data-form] option")) }
pub fn refusal(tab: BrowserTab) -> Text { tab.texts(css("[data-form] .alert")).join("") }
