import test_tabs { BrowserTab, open_tab, role }
import ../testing/panel_steps { add_interviewer }
import ../testing/reading { column, openings, title }
import ../testing/steps { click_all }

with test_tabs

fn pick(tab: BrowserTab, item: Str) {
  tab.click("Jobs")
  tab.click(item)
}

test "a new job goes from nothing to a hire" {
  set_time_limit(120s)
  tab = open_tab("/")
  pick(tab, "New job")
  tab.type("Title", "Buyer")
  tab.click("Save")
  tab.click("Board")
  expect tab.is_visible("Nobody is on the board. Add a candidate to begin.")
  tab.click("Drop-outs")
  expect tab.is_visible("Once this job has candidates, you'll see where they drop out.")
  tab.click("Compare")
  expect tab.is_visible("Nobody is in play yet.")

  tab.click("Setup")
  tab.type("New skill", "nego")
  tab.click(role(:option, "Negotiation"))
  add_interviewer(tab, "Kit")
  expect tab.is_visible("2 questions, 1 interviewer")
  tab.click("Add a candidate")
  tab.type("Name", "Ada")
  tab.click("Save")

  tab.click("Board")
  tab.click("Ada")
  tab.click("Enter ratings from Kit")
  tab.click("Negotiation: Well above")
  tab.click("Save scorecard")
  tab.click("Move to Offer")
  tab.click("Move to Hired")
  tab.reload()
  expect title(tab) == "Buyer" and openings(tab) == "1 opening: 1 hired, 0 offered, 0 free"
  tab.click("Drop-outs")
  expect tab.is_visible("Nobody has dropped out yet")
}

test "the openings can't be cut below the offers" {
  tab = open_tab("/")
  tab.click("Setup")
  tab.click("Edit title and openings")
  tab.type("Openings", "1")
  expect tab.is_visible("2 offers are open or accepted, and each needs an opening.")
  expect tab.is_disabled("Save")
  tab.type("Openings", "2")
  tab.click("Save")
  expect openings(tab) == "2 openings: 1 hired, 1 offered, 0 free"
}

test "Undo shows the job that it changes" {
  tab = open_tab("/")
  tab.click("Interviews: Noor Haddad")
  pick(tab, "Support Team Lead")
  expect column(tab, "screening") == ["Callum Reid"]
  tab.click("Undo the last change")
  expect column(tab, "screening") == ["Noor Haddad", "Felix Brandt"]
}

test "each tab stays on its own job" {
  first = open_tab("/")
  second = open_tab("/")
  pick(second, "Support Team Lead")
  second.click("Interviews: Callum Reid")
  expect title(first) == "Senior Product Engineer" and column(second, "screening") == []
}

test "every job can be deleted, and the sample brought back" {
  tab = open_tab("/")
  for _ in 0..2 {
    tab.click("Setup")
    tab.click("Delete job")
    tab.click("Delete")
  }

  expect title(tab) == "No jobs yet"
  pick(tab, "Start over with the sample")
  tab.click("Start over")
  expect title(tab) == "Senior Product Engineer"
}

test "a job gets the title and the openings that were typed, and the others keep theirs" {
  set_time_limit(120s)
  tab = open_tab("/")
  pick(tab, "New job")
  tab.type("Title", "Buyer")
  tab.type("Openings", "0")
  expect tab.is_disabled("Save")
  tab.type("Openings", "4")
  tab.click("Save")
  tab.click("Edit title and openings")
  tab.type("Title", "Head Buyer")
  tab.click("Save")
  expect title(tab) == "Head Buyer" and openings(tab) == "4 openings: 0 hired, 0 offered, 4 free"
  pick(tab, "Senior Product Engineer")
  expect openings(tab) == "3 openings: 1 hired, 1 offered, 1 free"
}

test "a job that another tab brings back doesn't take the place of this tab's scorecard" {
  set_time_limit(120s)
  other = open_tab("/")
  click_all(other, ["Setup", "Delete job", "Delete"])
  tab = open_tab("/")
  click_all(tab, ["Zoe Adler", "Add a scorecard", "Mentoring: Well above"])
  other.click("Undo the last change")
  expect title(tab) == "Support Team Lead"
  expect tab.is_checked("Mentoring: Well above")
}

type JobChange = delete | undo | start_over

test "whatever another tab does to the jobs, this tab stays on its own for as long as that exists" {
  set_time_limit(120s)
  tab = open_tab("/")
  other = open_tab("/")
  for _ in 0..2 {
    shown = title(tab)
    match each(JobChange.all) {
      :delete => click_all(other, ["Setup", "Delete job", "Delete"])
      :undo => other.press("ctrl+z")
      :start_over => {
        pick(other, "Start over with the sample")
        other.click("Start over")
      }
    }

    is_gone = tab.stored(:local, "jobs") is some(saved) and not saved.contains(shown)
    expect (title(tab) != shown) == is_gone
  }
}
