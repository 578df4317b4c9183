// Interviewers whose names look alike are one person.
import test_tabs { BrowserTab, css, open_tab }
import ../testing/booking_steps { booked, enter_time, refusal, tuesday }
import ../testing/older_saves { saved_before_lookalikes }
import ../testing/panel_steps {
  add_interviewer, begin_rename, engineer, go_to_setup, panel, rename, support, workloads,
}
import ../testing/reading { column }
import ../testing/steps { click_all, open_saved }

with test_tabs

// Adds one name to each job, and books the first with Felix and the second with Callum at once.
fn book_both(first: Str, second: Str) -> BrowserTab {
  tab = open_tab("/")
  for (job, name, candidate) in [
    (engineer, first, "Felix Brandt"),
    (support, second, "Callum Reid"),
  ] {
    if job == support { tab.click("Close") }
    go_to_setup(tab, job)
    add_interviewer(tab, name)
    click_all(tab, ["Board", candidate, css(".session button[aria-label^=Book]")])
    enter_time(tab, tuesday, "10:00")
    tab.press("enter")
  }

  tab
}

test "someone can't be booked twice at once under two spellings" {
  set_time_limit(120s)
  (first, second) = each(
    ("İpek Kaya", "ipek kaya"),
    ("Sean O'Neil", "Sean O’Neil"),
    ("Ann Lee", "Ann  Lee"),
    ("Ann Lee", "Ann\u{a0}Lee"),
    ("Ann Lee", "Ann\u{200b} Lee"),
  )

  tab = book_both(first, second)
  expect refusal(tab).starts_with("That overlaps {first} with Felix Brandt for {engineer}, on ")
}

test "a Turkish name in capitals is the same person, for a booking and for a rename" {
  set_time_limit(120s)
  tab = book_both("Ayşe Yılmaz", "AYŞE YILMAZ")
  expect refusal(tab).starts_with("That overlaps Ayşe Yılmaz with Felix Brandt")
  click_all(tab, ["Cancel", "Close"])
  go_to_setup(tab, engineer)
  rename(tab, "Ayşe Yılmaz", "Ayşe Demir")
  expect tab.is_visible("Ayşe Yılmaz was renamed to Ayşe Demir in 2 jobs.")
  expect panel(tab).last() == "Ayşe Demir"
  go_to_setup(tab, support)
  expect panel(tab).last() == "Ayşe Demir"
}

test "other accents still make two people" {
  set_time_limit(120s)
  tab = book_both("René Roy", "Rene Roy")
  expect booked(tab) == ["Rene Roy with Callum Reid"]
  click_all(tab, ["Close", "Jobs", engineer, "Schedule"])
  expect booked(tab) == ["René Roy with Felix Brandt"]
}

test "nobody is listed twice in a job, by being added or renamed" {
  set_time_limit(120s)
  tab = open_tab("/")
  tab.click("Setup")
  add_interviewer(tab, "Jonas  Weber")
  expect tab.is_visible("That name is already on the list.") and panel(tab).size == 5
  begin_rename(tab, "Hana Sato", "Maya\u{a0}Okafor")
  expect refusal(tab) == "Someone else in {engineer} already has that name."
  expect tab.is_disabled("Save")
}

fn in_row_of(name: Str, control: Str) -> Text { css("[data-interviewer='{name}'] {control}") }

test "jobs that were saved with lookalikes open, lose nothing, and can be edited" {
  set_time_limit(120s)
  tab = open_saved(saved_before_lookalikes)
  expect tab.count(css(".unread")) == 0
  click_all(tab, ["Interviews: Noor Haddad", "Setup"])
  expect workloads(tab) == [5, 4, 5, 2, 9, 0].map(count => "{count} scorecards")
  for name in ["Maya Okafor", "Maya  Okafor"] { tab.click(in_row_of(name, "[role=switch]")) }
  click_all(tab, ["Delete Debugging", "Delete"])
  tab.reload()
  expect column(tab, "screening") == ["Felix Brandt"]
  tab.click("Setup")
  expect tab.count(css(".interviewer :checked")) == 2 and tab.count(css(".skill-name")) == 5

  (job, people) =
    each((engineer, "Ann Lee with Felix Brandt"), (support, "Ann Lee with Callum Reid"))
  click_all(tab, ["Jobs", job, "Schedule"])
  expect booked(tab) == [people]
  tab.click("Cancel booking: {people}")
  expect booked(tab) == []
}

test "two people who were saved as lookalikes are renamed one at a time" {
  set_time_limit(120s)
  (was, here, there) = each(
    ("Maya  Okafor", "Maya Okafor, Hana Sato, Ann Lee", "Hana Sato, Ann Lee"),
    ("Maya Okafor", "Hana Sato, Maya Okafor, Ann Lee", "Maya Okafor, Ann Lee"),
    ("Ann Lee", "Maya Okafor, Maya Okafor, Hana Sato", "Maya Okafor, Ann Lee"),
  )

  tab = open_saved(saved_before_lookalikes)
  click_all(tab, ["Setup", in_row_of(was, "[data-tip=Rename]")])
  tab.type("Name", "Hana Sato")
  tab.click("Save")
  expect [0, 4, 5].map(at => panel(tab)[at]).join(", ") == here
  go_to_setup(tab, support)
  expect [0, 2].map(at => panel(tab)[at]).join(", ") == there
}
