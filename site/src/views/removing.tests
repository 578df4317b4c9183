// Tries each kind of button that removes something without asking, in a list of rows that look
// alike, so that the next row's button slides in under the pointer.
import test_tabs { css, wait }
import ../rules/candidate { Exception }
import ../rules/helpers { booking_of, card, job_with, judge, optional, person }
import ../rules/skill { SkillId }
import ../testing/steps { as_saved, open_saved }

with test_tabs

fn three_of_everything() -> Text {
  skills: List<Text> = ["SQL", "Go", "CSS"]
  twice = card("Ivo", [("SQL", 3)])
  var ada = person("Ada", [twice, twice, card("Ivo", [("SQL", 4)])])
  for skill in skills {
    ada.exceptions[SkillId(skill)] = Exception { reason: "Known to us all", signed_by: "Dana" }
  }

  guests: List<Text> = ["Bo", "Cy", "Di"]
  var job = job_with(skills.map(it => optional(it)), [ada] + guests.map(it => person(it)))
  job.panel = ["Ivo", "Jo", "Kit", "Lou"].map(it => judge(it, []))
  for at, guest in guests {
    job.put_booking(booking_of(guest, "Ivo", 600 + 15 * at, ["SQL"]))
  }

  as_saved(job)
}

test "a double click removes just what one click does" {
  set_time_limit(120s)
  (place, button) = each(
    ("Ada", "Delete scorecard 1"),
    ("Ada", "Delete scorecard 2"),
    ("Ada", "Delete scorecard 3"),
    ("Ada", "Remove the exception for Go"),
    ("Schedule", "Cancel booking: Ivo with Bo"),
    ("Setup", "Delete Jo"),
  )

  saved = three_of_everything()
  (once, twice) = (open_saved(saved, browser: "once"), open_saved(saved, browser: "twice"))
  for tab in [once, twice] { tab.click(place) }
  once.click(button)
  twice.double_click(button)
  expect once.stored(:local, "jobs") != saved
  expect twice.stored(:local, "jobs") == once.stored(:local, "jobs")
}

test "a double tap deletes one scorecard, and the keys can go on to delete the next" {
  set_time_limit(120s)
  tab = open_saved(three_of_everything(), browser: "phone")
  tab.click("Ada")
  for _ in 0..2 { tab.tap("Delete scorecard 1") }
  expect tab.texts(css(".scorecard small")) == ["SQL 3", "SQL 4"]
  wait(2s)
  tab.press_in("Delete scorecard 1", "enter")
  expect tab.texts(css(".scorecard small")) == ["SQL 4"]
  expect tab.count(css("dialog :focus")) == 1
}
