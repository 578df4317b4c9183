import test_tabs { css, open_tab, wait }
import ../rules/candidate { Rating }
import ../rules/helpers { job_with, person, required }
import ../rules/interviewer { InterviewerId }
import ../rules/skill { SkillId }
import ../testing/candidate_steps { add_scorecard }
import ../testing/steps { as_saved, open_saved }

with test_tabs

// There are few of each, so that someone often rates a skill twice.
type Author = ivo | jo
type Subject = sql | go

test "every note and question on every scorecard can be read by the keys" {
  set_time_limit(120s)
  given = [(each(Author.all), each(Subject.all)), (each(Author.all), each(Subject.all))]
  cards = List.filled_by(given.size, at => {
    (author, subject) = given[at]
    rating = Rating { score: 2 + at, note: "Note {at}", question: "Question {at}" }
    Scorecard {
      interviewer: InterviewerId(author.name),
      ratings: Map.of([subject], it => (SkillId(it.name), rating)),
    }
  })

  job = job_with(Subject.all.map(it => required(it.name)), [person("Ada", cards)])
  tab = open_saved(as_saved(job))
  tab.press_in("Ada", "enter")
  for at in 0..cards.size {
    tab.press_in(css(".scorecard:nth-of-type({at + 1}) summary"), "enter")
    expect tab.is_visible("Note {at}") and tab.is_visible("Asked: Question {at}")
  }
}

test "a double click on a scorecard's bin deletes only that one, and two clicks delete two" {
  set_time_limit(120s)
  communication = css("[data-skill=Communication] .finding")
  tab = open_tab("/")
  tab.click("Noor Haddad")
  add_scorecard(tab, "Hana Sato", ["Communication: Meets the bar"])
  tab.double_click("Delete scorecard 1")
  expect tab.count(css(".scorecard")) == 1 and tab.texts(communication) == ["3.0"]
  tab.click("Undo")
  expect tab.count(css(".scorecard")) == 2

  tab.click("Delete scorecard 1")
  wait(2s)
  tab.click("Delete scorecard 1")
  expect tab.count(css(".scorecard")) == 0 and tab.texts(communication) == ["Untested"]
}
