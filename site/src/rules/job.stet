// A job, with the rules about offers and bookings. Other files can't write its openings, skills,
// candidates or bookings, so nothing that the page does can break those rules.
import json { Json }
import ./booking { Booking, BookingId }
import ./candidate { Candidate, CandidateId, Scorecard, Stage }
import ./interviewer { Identity, Interviewer, InterviewerId }
import ./skill { Skill, SkillId }
import ./words { Words }

pub type JobId = distinct Text

pub type Openings = Int where it >= 1, "A job needs at least one opening."

pub type Job {
  pub readonly id: JobId,
  pub title: Words,
  pub readonly openings: Openings,
  pub readonly skills: List<Skill> = [],
  pub readonly candidates: List<Candidate> = [],
  pub panel: List<Interviewer> = [],
  pub readonly bookings: List<Booking> = [],
}
  // Nobody has an offer with a required skill unrated, unless a written exception is attached.
  // allow(slow-guard): A job has a handful of skills, and only this browser writes its data.
  claim every candidate in @candidates {
    every skill in @skills {
      if candidate.holds_offer() and skill.is_required {
        candidate.scorecards.any(card => card.ratings.has(skill.id))
          or candidate.exceptions.has(skill.id)
      }
    }
  }
  // Open and accepted offers together never exceed the number of openings.
  claim @candidates.count(candidate => candidate.holds_offer()) <= @openings
  // A change finds its candidate by id, so no two may share one.
  // allow(slow-guard): Comparing the ids takes far less time than drawing the cards.
  claim every later in 0..@candidates.size {
    every earlier in 0..later { @candidates[earlier].id != @candidates[later].id }
  }
  // Nobody is in two bookings at once, and none of a candidate's skills is in two.
  // allow(slow-guard): A booking goes once it's rated, so there are few at a time.
  claim every later in 0..@bookings.size {
    every earlier in 0..later { can_both_stand(@bookings[earlier], @bookings[later]) }
  }
  // A booking asks about some of the job's skills, of someone who can still be interviewed.
  // allow(slow-guard): As above.
  claim every booking in @bookings {
    booking.questions.size > 0
      and booking.questions.all((id, _) => @skills.any(skill => skill.id == id))
      and @candidates.any(it => it.id == booking.candidate and it.can_be_interviewed())
  }

pub Job is Json

fn can_both_stand(a: Booking, b: Booking) -> Bool {
  a.id != b.id and not a.clashes_with(b) and not a.repeats(b)
}

// A booking, with the names that its ids stand for.
pub data NamedBooking { job: Text, candidate: Text, interviewer: Text, booking: Booking }

// Why a change wasn't made.
pub type Refusal =
  | not_found           // Another tab may have removed it.
  | unrated_skill       // Someone would hold an offer with a required skill unrated.
  | too_many_offers     // There would be more offers than openings.
  | no_offer_to_accept  // Only someone who holds an offer can be hired.
  | has_left            // They'd have to be brought back first.
  | empty_scorecard
  | already_added
  | already_excepted
  | name_taken
  | has_scorecards       // A scorecard has to keep its author.
  | clash(NamedBooking)  // That's the booking that's in the way.
  | already_booked
  | cannot_be_interviewed
  | cannot_ask  // The interviewer couldn't be proposed for all of a booking's skills.
  | has_bookings
  | name_taken_in(job: Text)
  | would_double_book(NamedBooking, NamedBooking)  // A rename would give both to one person.

pub fn Job.new(id: JobId, title: Words, openings: Openings) -> Job { Job { id, title, openings } }

pub fn Job.candidate(self, id: CandidateId) -> read Candidate? {
  claim if result is some(found) { found.id == id and @candidates.has(found) }
  claim (result is none) == every candidate in @candidates { candidate.id != id }

  @candidates.first_where(candidate => candidate.id == id)
}

pub fn Job.skill(self, id: SkillId) -> read Skill? { @skills.first_where(skill => skill.id == id) }

// The candidates in one column of the board.
pub fn Job.column(self, stage: Stage) -> List<Candidate> {
  claim result == @candidates.filter(it => it.stage == stage and it.exit is none)

  // The rule about unrated skills, as someone who's looking at the board would put it.
  claim if stage is :offer | :hired {
    every candidate in result { @blockers(candidate).is_empty() }
  }

  @candidates.filter(candidate => candidate.is_at(stage))
}

pub fn Job.offers_held(self) -> Int { @candidates.count(candidate => candidate.holds_offer()) }

pub fn Job.free_openings(self) -> Int {
  // If everyone in the offer column says yes, there's a place for each of them.
  claim result == @openings - @column(:offer).size - @column(:hired).size and result >= 0

  @openings - @offers_held()
}

// The required skills that have neither a rating nor an exception.
pub fn Job.blockers(self, candidate: Candidate) -> List<Skill> {
  claim every skill in @skills { result.has(skill) == candidate.is_held_up_by(skill) }

  @skills.filter(skill => candidate.is_held_up_by(skill))
}

// Whether a new offer to this candidate would be allowed.
pub fn Job.can_offer(self, candidate: Candidate) -> Bool {
  claim result
    == (@offers_held() < @openings
      and every skill in @skills { not candidate.is_held_up_by(skill) })

  @blockers(candidate).is_empty() and @free_openings() > 0
}

pub fn Job.set_openings(edit self, openings: Openings) {
  claim succeeds == (openings >= old @offers_held())
  claim if fails { identical(self, old self) } else { @openings == openings }
  claim identical(self, Job { ..old self, openings: @openings })

  if openings < @offers_held() { fail Refusal.too_many_offers }
  @openings = openings
}

pub fn Job.add_candidate(edit self, id: CandidateId, name: Words, background: Str) {
  claim succeeds == ((old self).candidate(id) is none)
  claim if fails { identical(self, old self) }
  claim if succeeds {
    identical(@candidates, old @candidates + [Candidate { id, name, background }])
  }

  claim identical(self, Job { ..old self, candidates: @candidates })

  if @candidate(id) is not none { fail Refusal.already_added }
  @candidates.push(Candidate { id, name, background })
}

pub fn Job.remove_candidate(edit self, id: CandidateId) {
  claim succeeds == ((old self).candidate(id) is not none)
  claim identical(@candidates, (old @candidates).filter(other => other.id != id))
  claim identical(@bookings, (old @bookings).filter(it => it.candidate != id))
  claim identical(self, Job { ..old self, candidates: @candidates, bookings: @bookings })

  at = @candidates.find_where(candidate => candidate.id == id) else fail Refusal.not_found
  @bookings.retain(it => it.candidate != id)
  _ = @candidates.remove(at)
}

// Whether this is the job `before`, with `changed` in place of the candidate who has its id, and
// with any bookings.
pub spec fn Job.has_in_place(self, before: Job, changed: Candidate) -> Bool {
  identical(self, Job { ..before, candidates: @candidates, bookings: @bookings })
    and identical(@candidates, before.candidates.map(it => if it.id == changed.id {
      changed
    } else {
      it
    }))
}

// The same, and the bookings are as they were, less those of someone who was hired or dropped out.
pub spec fn Job.is_update_of(self, before: Job, changed: Candidate) -> Bool {
  @has_in_place(before, changed)
    and if changed.can_be_interviewed() {
      identical(@bookings, before.bookings)
    } else {
      identical(@bookings, before.bookings.filter(it => it.candidate != changed.id))
    }
}

// Every change to a candidate comes through here. It's refused only if it would break a rule.
pub fn Job.update_candidate(edit self, changed: Candidate) {
  // A signed exception can be removed, but nothing ever writes over one.
  proved require if @candidate(changed.id) is some(was) {
    every skill, signed in was.exceptions {
      if changed.exceptions.get(skill) is some(kept) { kept == signed }
    }
  }

  // No change forgets that someone has had an offer.
  proved require if @candidate(changed.id) is some(was) and was.has_had_offer() {
    changed.has_had_offer()
  }

  spec is_covered = every skill in old @skills { not changed.is_held_up_by(skill) }
  claim if (old self).candidate(changed.id) is some(before) {
    succeeds
      == (not changed.holds_offer()
        or (is_covered and (before.holds_offer() or old @offers_held() < old @openings)))
  }

  claim if fails { identical(self, old self) } else { @candidates.has(changed) }
  claim if succeeds { @is_update_of(old self, changed) }

  at = @candidates.find_where(other => other.id == changed.id) else fail Refusal.not_found
  if changed.holds_offer() {
    if @skills.any(skill => changed.is_held_up_by(skill)) { fail Refusal.unrated_skill }
    if not @candidates[at].holds_offer() and @offers_held() >= @openings {
      fail Refusal.too_many_offers
    }
  }

  if not changed.can_be_interviewed() { @bookings.retain(it => it.candidate != changed.id) }
  @candidates[at] = changed
}

// Puts a candidate just before another, or last.
pub fn Job.reorder_candidate(edit self, id: CandidateId, before: CandidateId?) {
  claim succeeds == ((old self).candidate(id) is not none)
  claim if fails { identical(self, old self) }

  // Nobody is lost, doubled or altered, and the others stay in order.
  claim identical(self, Job { ..old self, candidates: @candidates })
  claim is_permutation(@candidates, old @candidates)
  claim identical(
    @candidates.filter(it => it.id != id),
    (old @candidates).filter(it => it.id != id),
  )
  claim every at in 0..@candidates.size {
    if @candidates[at].id == id {
      @candidates.get(at + 1)?.id
        == if (old @candidates).any(it => it.id == before and it.id != id) { before } else { none }
    }
  }

  from = @candidates.find_where(other => other.id == id) else fail Refusal.not_found
  moved = @candidates.remove(from)
  to = @candidates.find_where(other => other.id == before) else @candidates.size
  prove identical(
    @candidates.filter(it => it.id != id),
    (old @candidates).filter(it => it.id != id),
  )
  @candidates.insert(to, moved)
}

// Adds a skill, or replaces the one that has its id. The rule looks backward too, so a skill can't
// become required while someone who holds an offer has no rating or exception for it.
pub fn Job.put_skill(edit self, skill: Skill) {
  claim fails
    == any holder in old @candidates { holder.holds_offer() and holder.is_held_up_by(skill) }
  claim if fails { identical(self, old self) } else { @skills.has(skill) }
  claim identical(self, Job { ..old self, skills: @skills })
  claim every at, other in old @skills { other.id == skill.id or @skills.get(at) == other }
  claim if succeeds {
    @skills.size == old @skills.size + if (old self).skill(skill.id) is none { 1 } else { 0 }
  }

  if @candidates.any(other => other.holds_offer() and other.is_held_up_by(skill)) {
    fail Refusal.unrated_skill
  }

  if @skills.find_where(other => other.id == skill.id) is some(at) {
    @skills[at] = skill
  } else {
    @skills.push(skill)
  }
}

// A booking that gets shorter can't get in another's way.
proof fn still_stand(a: Booking, b: Booking, skill: SkillId) {
  require can_both_stand(a, b)
  claim can_both_stand(a.without(skill), b.without(skill))
}

pub fn Job.remove_skill(edit self, id: SkillId) {
  claim @skills == (old @skills).filter(other => other.id != id)
  claim identical(self, Job { ..old self, skills: @skills, bookings: @bookings })

  // Bookings lose the skill and keep their start, and an empty one goes.
  claim identical(
    @bookings,
    (old @bookings).map(it => it.without(id)).filter(it => it.questions.size > 0),
  )

  @skills.retain(skill => skill.id != id)
  shorter = @bookings.map(it => it.without(id))
  prove every later in 0..shorter.size {
    every earlier in 0..later { can_both_stand(shorter[earlier], shorter[later]) }
  } by {
    still_stand(@bookings[earlier], @bookings[later], id)
  }

  @bookings = shorter.filter(it => it.questions.size > 0)
}

// Puts a skill just before another, or last.
pub fn Job.reorder_skill(edit self, id: SkillId, before: SkillId?) {
  claim succeeds == ((old self).skill(id) is not none)
  claim if fails { identical(self, old self) }
  claim identical(self, Job { ..old self, skills: @skills })
  claim is_permutation(@skills, old @skills)
  claim @skills.filter(it => it.id != id) == (old @skills).filter(it => it.id != id)

  from = @skills.find_where(other => other.id == id) else fail Refusal.not_found
  moved = @skills.remove(from)
  to = @skills.find_where(other => other.id == before) else @skills.size
  prove identical(@skills.filter(it => it.id != id), (old @skills).filter(it => it.id != id))
  @skills.insert(to, moved)
}

pub fn Job.interviewer_name(self, id: InterviewerId) -> Text {
  @panel.first_where(person => person.id == id)?.name else "A former interviewer"
}

pub fn Job.lists(self, who: Identity) -> Bool { @panel.any(person => who.is_called(person.name)) }

// Whether this is the job `before`, except that `who` is called `name`. They keep their place, id,
// skills and whether they're away, and everyone else is just as they were.
pub spec fn Job.is_renaming_of(self, before: Job, who: Identity, name: Words) -> Bool {
  identical(self, Job { ..before, panel: @panel })
    and @panel.size == before.panel.size
    and every at, person in before.panel {
      @panel[at] == if who.is_called(person.name) { Interviewer { ..person, name } } else { person }
    }
}

// This job, with one interviewer under their new name.
pub fn Job.renamed(self, who: Identity, name: Words) -> Job {
  claim result.is_renaming_of(self, who, name)

  var changed = self
  changed.panel = @panel.map(person => if who.is_called(person.name) {
    Interviewer { ..person, name }
  } else {
    person
  })

  changed
}

pub fn Job.booking(self, id: BookingId) -> read Booking? {
  @bookings.first_where(booking => booking.id == id)
}

pub fn Job.named(self, booking: Booking) -> NamedBooking {
  NamedBooking {
    job: @title,
    candidate: @candidate(booking.candidate)?.name else panic("a booking goes with its candidate"),
    interviewer: @interviewer_name(booking.interviewer),
    booking,
  }
}

pub spec fn Job.differs_only_in_bookings(self, other: Job) -> Bool {
  identical(self, Job { ..other, bookings: @bookings })
}

// Adds a booking, or replaces the one that has its id. It's refused only if it would break a rule.
pub fn Job.put_booking(edit self, booking: Booking) {
  claim succeeds == (old self).has_room_for(booking)
  claim if fails {
    identical(self, old self)
  } else {
    identical(@bookings, (old @bookings).filter(it => it.id != booking.id) + [booking])
  }

  claim identical(self, Job { ..old self, bookings: @bookings })

  candidate = @candidate(booking.candidate) else fail Refusal.not_found
  if not candidate.can_be_interviewed() { fail Refusal.cannot_be_interviewed }
  if booking.questions.is_empty() or booking.questions.any((id, _) => @skill(id) is none) {
    fail Refusal.not_found
  }

  others = @bookings.filter(it => it.id != booking.id)
  if others.any(it => it.repeats(booking)) { fail Refusal.already_booked }
  if others.first_where(it => it.clashes_with(booking)) is some(other) {
    fail Refusal.clash(@named(other))
  }

  @bookings = others + [booking]
}

// Whether this job's own rules allow the booking, in place of any that has its id.
pub spec fn Job.has_room_for(self, booking: Booking) -> Bool {
  @candidate(booking.candidate) is some(candidate)
    and candidate.can_be_interviewed()
    and booking.questions.size > 0
    and (every id, _ in booking.questions { @skill(id) is not none })
    and every other in @bookings { other.id == booking.id or can_both_stand(other, booking) }
}

pub fn Job.cancel_booking(edit self, id: BookingId) {
  claim succeeds == ((old self).booking(id) is not none)
  claim identical(@bookings, (old @bookings).filter(it => it.id != id))
  claim identical(self, Job { ..old self, bookings: @bookings })

  if @booking(id) is none { fail Refusal.not_found }
  @bookings.retain(it => it.id != id)
}

// Ends the bookings that this candidate's new scorecard settles.
pub fn Job.end_bookings(edit self, id: CandidateId, card: Scorecard, source: BookingId?) {
  claim identical(@bookings, (old @bookings).filter(it => not it.is_ended_by(id, card, source)))
  claim identical(self, Job { ..old self, bookings: @bookings })

  @bookings.retain(it => not it.is_ended_by(id, card, source))
}
