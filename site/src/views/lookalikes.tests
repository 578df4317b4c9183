// Interviewers whose names look alike are one person.
import test_tabs { BrowserTab, css, open_tab }
import ../testing/booking_steps { booked, enter_time, refusal, times, tuesday }
import ../testing/older_saves { saved_before_lookalikes }
import ../testing/panel_steps {
  add_interviewer, begin_rename, engineer, go_to_setup, panel, rename, scorecard_counts, support,
}
import ../testing/reading { column }
import ../testing/steps { click_all, open_saved }

with test_tabs

// Adds one name to each job, and books the first with Felix and the second with Callum at once.
fn book_both(first: Str, second: Str) -> BrowserTab {
  tab = open_tab("/")
  for (job, name, candidate) in [
    (engineer, first, "Felix Brandt"),
    (support, second, "Callum Reid"),
  ] {
    if job == support { tab.click("Close") }
    go_to_setup(tab, job)
    add_interviewer(tab, name)
    click_all(tab, ["Board", candidate, css(".session button[aria-label^=Book]")])
    enter_time(tab, tuesday, "10:00")
    tab.press("enter")
  }

  tab
}

test "someone can't be booked twice at once under two spellings" {
  set_time_limit(120s)
  (first, second) = each(
    ("İpek Kaya", "ipek kaya"),
    ("Sean O'Neil", "Sean O’Neil"),
    ("Ann Lee", "Ann  Lee"),
    ("Ann Lee", "Ann\u{a0}Lee"),
    ("Ann Lee", "Ann\u{200b} Lee"),
  )

  tab = book_both(first, second)
  expect refusal(tab).starts_with("That overlaps {first} with Felix Brandt for {engineer}, on ")
}

test "a Turkish name in capitals is the same person, for a booking and for a rename" {
  set_time_limit(120s)
  tab = book_both("Ayşe Yılmaz", "AYŞE YILMAZ")
  expect refusal(tab).starts_with("That overlaps Ayşe Yılmaz with Felix Brandt")
  click_all(tab, ["Cancel", "Close"])
  go_to_setup(tab, engineer)
  rename(tab, "Ayşe Yılmaz", "Ayşe Demir")
  expect tab.is_visible("Ayşe Yılmaz was renamed to Ayşe Demir in 2 jobs.")
  expect panel(tab).last() == "Ayşe Demir"
  go_to_setup(tab, support)
  expect panel(tab).last() == "Ayşe Demir"
}

test "other accents still make two people" {
  set_time_limit(120s)
  tab = book_both("René Roy", "Rene Roy")
  expect booked(tab) == ["Rene Roy with Callum Reid"]
  click_all(tab, ["Close", "Jobs", engineer, "Schedule"])
  expect booked(tab) == ["René Roy with Felix Brandt"]
}

test "nobody is listed twice in a job, by being added or renamed" {
  set_time_limit(120s)
  tab = open_tab("/")
  tab.click("Setup")
  add_interviewer(tab, "Jonas  Weber")
  expect tab.is_visible("That name is already on the list.") and panel(tab).size == 5
  begin_rename(tab, "Hana Sato", "Maya\u{a0}Okafor")
  expect refusal(tab) == "Someone else in {engineer} already has that name."
  expect tab.is_disabled("Save")
}

fn in_row_of(name: Str, control: Str) -> Text { css("[data-interviewer='{name}'] {control}") }

test "jobs that were saved with lookalikes open, lose nothing, and can be edited" {
  set_time_limit(120s)
  tab = open_saved(saved_before_lookalikes)
  expect tab.count(css(".unread")) == 0
  click_all(tab, ["Interviews: Noor Haddad", "Setup"])
  expect scorecard_counts(tab) == [5, 4, 5, 2, 9, 0].map(count => "{count} scorecards")
  for name in ["Maya Okafor", "Maya  Okafor"] { tab.click(in_row_of(name, "[role=switch]")) }
  click_all(tab, ["Delete Debugging", "Delete"])
  tab.reload()
  expect column(tab, "screening") == ["Felix Brandt"]
  tab.click("Setup")
  expect tab.count(css(".interviewer :checked")) == 2 and tab.count(css(".skill-name")) == 5

  (job, people) =
    each((engineer, "Ann Lee with Felix Brandt"), (support, "Ann Lee with Callum Reid"))
  click_all(tab, ["Jobs", job, "Schedule"])
  expect booked(tab) == [people]
  tab.click("Cancel booking: {people}")
  expect booked(tab) == []
}

test "two people who were saved as lookalikes are renamed one at a time" {
  set_time_limit(120s)
  (was, here, there) = each(
    ("Maya  Okafor", "Maya Okafor, Hana Sato, Ann Lee", "Hana Sato, Ann Lee"),
    ("Maya Okafor", "Hana Sato, Maya Okafor, Ann Lee", "Maya Okafor, Ann Lee"),
    ("Ann Lee", "Maya Okafor, Maya Okafor, Hana Sato", "Maya Okafor, Ann Lee"),
  )

  tab = open_saved(saved_before_lookalikes)
  click_all(tab, ["Setup", in_row_of(was, "[data-tip=Rename]")])
  tab.type("Name", "Hana Sato")
  tab.click("Save")
  expect [0, 4, 5].map(at => panel(tab)[at]).join(", ") == here
  go_to_setup(tab, support)
  expect [0, 2].map(at => panel(tab)[at]).join(", ") == there
}

test "spacing makes another skill, but not another interviewer" {
  set_time_limit(120s)
  tab = open_tab("/")
  go_to_setup(tab, support)
  tab.type("New skill", "CUSTOMER EMPATHY")
  tab.click("Add skill")
  expect tab.is_visible("That name is already on the list.") and tab.count(css(".skill-name")) == 3
  tab.click("Dismiss")
  tab.type("New skill", "Customer  empathy")
  tab.click("Add skill")
  expect tab.count(css(".skill-name")) == 4 and tab.count(css(".toast")) == 0
  add_interviewer(tab, "Hana  Sato")
  expect tab.is_visible("That name is already on the list.")
  expect panel(tab) == ["Hana Sato", "Priya Raman"]
}

fn expect_both_bookings_named(tab: BrowserTab, with_felix: Str, with_callum: Str) {
  expect refusal(tab).contains("{with_felix} with Felix Brandt for {engineer}")
  expect refusal(tab).contains("{with_callum} with Callum Reid for {support}")
  expect tab.is_disabled("Save")
}

test "a hyphen makes two people, who can't become one while their bookings overlap" {
  set_time_limit(120s)
  tab = book_both("Ann-Marie Lee", "Ann Marie Lee")
  expect booked(tab) == ["Ann Marie Lee with Callum Reid"]
  click_all(tab, ["Close", "Setup"])
  begin_rename(tab, "Ann Marie Lee", "ann-marie lee")
  expect_both_bookings_named(tab, "Ann-Marie Lee", "Ann Marie Lee")
  tab.type("Name", "Ann Roy")
  tab.click("Save")
  expect tab.is_visible("Ann Marie Lee was renamed to Ann Roy in 1 job.")
  go_to_setup(tab, engineer)
  expect panel(tab).last() == "Ann-Marie Lee"
  tab.click("Schedule")
  expect booked(tab) == ["Ann-Marie Lee with Felix Brandt"]
}

test "two who were saved in bookings that overlap are one person once a booking has moved" {
  set_time_limit(120s)
  tab = open_saved(saved_before_lookalikes)
  tab.click("Setup")
  begin_rename(tab, "Ann Lee", "Ann  Lee")
  expect_both_bookings_named(tab, "Ann Lee", "Ann Lee")
  click_all(tab, ["Cancel", "Schedule", "Change: Ann Lee with Felix Brandt"])
  tab.type("Start time", "10:05")
  expect refusal(tab).starts_with("That overlaps Ann Lee with Callum Reid for {support}")
  expect tab.is_disabled("Save booking")
  tab.type("Start time", "12:00")
  tab.click("Save booking")
  expect times(tab) == ["Tuesday 2 March 2027, 12:00 to 12:45"]
  tab.click("Setup")
  rename(tab, "Ann Lee", "Ann Roy")
  expect tab.is_visible("Ann Lee was renamed to Ann Roy in 2 jobs.")
}
