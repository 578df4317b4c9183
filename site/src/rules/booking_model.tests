// Compares bookings with a plain model that's written from README.md, and shares no code with them.
import ./booking { Booking, BookingId }
import ./candidate { CandidateId, Score }
import ./helpers { booking_of, card, judge, optional }
import ./interviewer { Interviewer, InterviewerId }
import ./job { Job, JobId, Refusal }
import ./jobs { Jobs, add_job, change_job }
import ./pipeline
import ./schedule
import ./setup
import ./skill { SkillId }
import ./spellings { Style }

// Both jobs have all of these, though each types its interviewers' names in its own way.
type Desk = north | south
type Guest = ada | bo
type Host = ivo | jo
type Topic = sql | go | css
type Slot = Int where 0 <= it <= 9  // Each is five minutes after the last.

type Step =
  | book(Guest, Host, Slot, Topic, Topic)
  // This and the next two take the guest's booking that was saved first.
  | change(Guest, Host, Slot)
  | cancel(Guest)
  | rate_from_booking(Guest, Topic)
  | rate(Guest, Host, Topic, Score)
  | drop_out(Guest)
  | bring_back(Guest)
  | delete_skill(Topic)
  | set_away(Host, Bool)

data Meeting { id: Int, desk: Desk, guest: Guest, host: Host, start: Int, topics: List<Topic> }

data Model {
  meetings: List<Meeting> = [],
  rated: List<(Desk, Guest, Host, Topic)> = [],
  gone: List<(Desk, Guest)> = [],
  away: List<(Desk, Host)> = [],
  deleted: List<(Desk, Topic)> = [],
}

fn minutes(meeting: Meeting) -> List<Int> {
  List.filled_by(15 * meeting.topics.size, at => meeting.start + at)
}

fn Model.allows(self, new: Meeting) -> Bool {
  (desk, guest, host) = (new.desk, new.guest, new.host)
  if @gone.has((desk, guest)) or new.topics.any(it => @deleted.has((desk, it))) { return false }
  is_unable = @away.has((desk, host)) or new.topics.any(it => @rated.has((desk, guest, host, it)))
  if is_unable and not @meetings.any(it => it.id == new.id and it.host == host) { return false }

  for other in @meetings.filter(it => it.id != new.id) {
    is_same_guest = other.desk == desk and other.guest == guest
    if is_same_guest and other.topics.any(it => new.topics.has(it)) { return false }
    if (is_same_guest or other.host == host) and minutes(other).any(it => minutes(new).has(it)) {
      return false
    }
  }

  true
}

fn as_booking(meeting: Meeting) -> Booking {
  skills = meeting.topics.map(it => "{it.name}")
  booking = booking_of(meeting.guest.name, meeting.host.name, meeting.start, skills)
  Booking { ..booking, id: BookingId("{meeting.id}") }
}

fn apply(edit all: Jobs, desk: Desk, change: pure fn(edit Job) fails Refusal) {
  change_job(edit all, JobId(desk.name), change)
}

fn save(edit all: Jobs, edit model: Model, meeting: Meeting) {
  if model.allows(meeting) {
    apply(edit all, meeting.desk, job => schedule.book(edit job, as_booking(meeting)))
    model.meetings = model.meetings.filter(it => it.id != meeting.id) + [meeting]
  } else {
    expect apply(
      edit all,
      meeting.desk,
      job => schedule.book(edit job, as_booking(meeting)),
    ) fails _
  }
}

fn rate(
  edit all: Jobs,
  edit model: Model,
  rating: (Desk, Guest, Host, Topic),
  score: Score,
  source: Int?,
) {
  (desk, guest, host, topic) = rating
  scorecard = card(host.name, [(topic.name, score)])
  id = source.map(it => BookingId("{it}"))
  apply(
    edit all,
    desk,
    job => pipeline.add_scorecard(edit job, CandidateId(guest.name), scorecard, id),
  )
  model.rated.push(rating)
  model.meetings.retain(it => it.id != source)
  model.meetings.retain(
    it => (it.desk, it.guest, it.host) != (desk, guest, host) or not it.topics.has(topic)
  )
}

fn take_step(edit all: Jobs, edit model: Model, id: Int, desk: Desk, step: Step) {
  here = model.meetings.filter(it => it.desk == desk)
  match step {
    :book(guest, host, slot, a, b) => {
      topics: List<Topic> = if a == b { [a] } else { [a, b] }
      save(edit all, edit model, Meeting { id, desk, guest, host, start: slot * 5, topics })
    }
    :change(guest, host, slot) => if here.first_where(it => it.guest == guest) is some(meeting) {
      save(edit all, edit model, Meeting { ..meeting, host, start: slot * 5 })
    }
    :cancel(guest) => if here.first_where(it => it.guest == guest) is some(meeting) {
      apply(edit all, desk, job => job.cancel_booking(BookingId("{meeting.id}")))
      model.meetings.retain(it => it != meeting)
    }
    :rate_from_booking(guest, topic) => if here.first_where(it => it.guest == guest)
        is some(meeting) {
      rate(edit all, edit model, (desk, guest, meeting.host, topic), 3, meeting.id)
    }
    :rate(guest, host, topic, score) =>
      rate(edit all, edit model, (desk, guest, host, topic), score, none)
    :drop_out(guest) => {
      apply(edit all, desk, job => pipeline.drop_out(edit job, CandidateId(guest.name), :pay))
      model.gone.push((desk, guest))
      model.meetings.retain(it => (it.desk, it.guest) != (desk, guest))
    }
    :bring_back(guest) => {
      apply(edit all, desk, job => pipeline.bring_back(edit job, CandidateId(guest.name)))
      model.gone.retain(it => it != (desk, guest))
    }
    :delete_skill(topic) => {
      apply(edit all, desk, job => setup.remove_skill(edit job, SkillId(topic.name)))
      model.deleted.push((desk, topic))
      for edit meeting in model.meetings {
        if meeting.desk == desk { meeting.topics.retain(it => it != topic) }
      }

      model.meetings.retain(it => not it.topics.is_empty())
    }
    :set_away(host, is_away) => {
      apply(edit all, desk, job => job.panel[Int(host)].is_away = is_away)
      model.away.retain(it => it != (desk, host))
      if is_away { model.away.push((desk, host)) }
    }
  }
}

fn both_jobs(styles: [Style; 2]) -> Jobs {
  var all: Jobs = []
  for desk in Desk.all {
    add_job(edit all, JobId(desk.name), desk.name, 1)
    apply(edit all, desk, job => {
      for topic in Topic.all { job.put_skill(optional(topic.name)) }
      for guest in Guest.all { job.add_candidate(CandidateId(guest.name), guest.name, "") }
      job.panel = Host.all.map(host => Interviewer {
        ..judge(host.name, Topic.all.map(it => "{it.name}")),
        name: styles[Int(desk)].typed("{host.name} o'neil"),
      })
    })
  }

  all
}

// Each round begins with a booking, or there would seldom be two to clash.
test "bookings agree with a plain model" (
  styles: [Style; 2],
  rounds: List<(Desk, Guest, Host, Slot, Topic, Desk, Step)>,
) {
  var all: Jobs = both_jobs(styles), model = Model {}
  for at, (booked_at, guest, host, slot, topic, desk, step) in rounds {
    take_step(edit all, edit model, 2 * at, booked_at, :book(guest, host, slot, topic, topic))
    take_step(edit all, edit model, 2 * at + 1, desk, step)
    for shown in Desk.all {
      expect all[Int(shown)].bookings
        == model.meetings.filter(it => it.desk == shown).map(as_booking)
    }
  }
}
