// Changes to what a job asks for, and to who does the asking.
import ./interviewer { Interviewer, InterviewerId }
import ./job { Job, Refusal }
import ./names { is_same_person, is_same_skill }
import ./plan { booking_count, scorecard_count }
import ./skill { Skill, SkillId }

pub fn save_skill(edit job: Job, skill: Skill) {
  claim if fails { identical(job, old job) } else { job.skills.has(skill) }
  claim every at, other in old job.skills { other.id == skill.id or job.skills.get(at) == other }
  claim identical((job.candidates, job.panel), old (job.candidates, job.panel))
  claim identical(job.bookings, old job.bookings)
  claim job.openings == old job.openings

  if job.skills.any(other => other.id != skill.id and is_same_skill(other.name, skill.name)) {
    fail Refusal.name_taken
  }

  job.put_skill(skill)
}

pub fn remove_skill(edit job: Job, id: SkillId) {
  claim job.skills == (old job.skills).filter(skill => skill.id != id)
  claim identical(job.candidates, old job.candidates)
  claim job.openings == old job.openings
  claim identical(
    job.bookings,
    (old job.bookings).map(it => it.without(id)).filter(it => it.questions.size > 0),
  )

  job.remove_skill(id)
  for edit person in job.panel { person.skills.retain(skill => skill != id) }
}

// Adds an interviewer, or replaces the one who has their id.
pub fn save_interviewer(edit job: Job, person: Interviewer) {
  claim if fails { identical(job, old job) } else { job.panel.has(person) }
  claim every at, other in old job.panel { other.id == person.id or job.panel.get(at) == other }
  claim identical(job.candidates, old job.candidates)
  claim (job.skills, job.openings) == old (job.skills, job.openings)
  claim identical(job.bookings, old job.bookings)

  // It's refused exactly when it would give someone another's name. So saved doubles, who keep
  // theirs, can still be edited.
  claim fails
    == ((every was in old job.panel { was.id != person.id or was.name != person.name })
      and any other in old job.panel {
        other.id != person.id and is_same_person(other.name, person.name)
      })

  keeps_name = job.panel.any(it => it.id == person.id and it.name == person.name)
  if not keeps_name
      and job.panel.any(it => it.id != person.id and is_same_person(it.name, person.name)) {
    fail Refusal.name_taken
  }

  if job.panel.find_where(other => other.id == person.id) is some(at) {
    job.panel[at] = person
  } else {
    job.panel.push(person)
  }
}

pub fn remove_interviewer(edit job: Job, id: InterviewerId) {
  // No scorecard loses its author, even if its candidate has dropped out, and no booking loses its
  // interviewer.
  claim fails
    == ((old job.bookings).any(booking => booking.interviewer == id)
      or any candidate in old job.candidates {
        candidate.scorecards.any(card => card.interviewer == id)
      })

  claim if fails {
    identical(job, old job)
  } else {
    job.panel == (old job.panel).filter(person => person.id != id)
  }

  claim identical(job.candidates, old job.candidates)
  claim (job.skills, job.openings) == old (job.skills, job.openings)
  claim identical(job.bookings, old job.bookings)

  if scorecard_count(job, id) > 0 { fail Refusal.has_scorecards }
  if booking_count(job, id) > 0 { fail Refusal.has_bookings }
  job.panel.retain(person => person.id != id)
}
