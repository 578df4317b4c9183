// One interviewer's interview with one candidate, at a set time. It holds no rating.
import ./candidate { CandidateId, Scorecard }
import ./clock_time { ClockTime, date_text, time_text }
import ./interviewer { InterviewerId }
import ./skill { SkillId }

pub const minutes_per_skill = 15

pub type BookingId = distinct Text

// `questions` has the skills that it covers, in order, each with the question to ask.
pub data Booking {
  key id: BookingId,
  candidate: CandidateId,
  interviewer: InterviewerId,
  start: ClockTime,
  questions: Map<SkillId, Text>,
}

pub fn Booking.minutes(self) -> Int { @questions.size * minutes_per_skill }

pub fn Booking.end(self) -> Int {
  claim result == @start + 15 * @questions.size

  @start + @minutes()
}

// A booking is there until its scorecard is saved, so one whose end has come owes a scorecard.
pub fn Booking.is_owed(self, now: ClockTime) -> Bool { @end() <= now }

// Such as "Tuesday 2 March 2027, 10:00 to 10:30".
pub fn Booking.when(self) -> Text {
  "{date_text(@start)}, {time_text(@start)} to {time_text(@end())}"
}

pub fn Booking.overlaps(self, other: Booking) -> Bool {
  // Some minute is in both, so back to back is fine.
  claim result == any minute in @start..@end() { other.start <= minute < other.end() }

  max(@start, other.start) < min(@end(), other.end())
}

// Whether two bookings of one job need the same person at the same time.
pub fn Booking.clashes_with(self, other: Booking) -> Bool {
  @overlaps(other) and (@candidate == other.candidate or @interviewer == other.interviewer)
}

// Whether both ask the same candidate about some skill.
pub fn Booking.repeats(self, other: Booking) -> Bool {
  @candidate == other.candidate and @questions.any((skill, _) => other.questions.has(skill))
}

// `source` is the booking that the scorecard was entered from, if any.
pub fn Booking.is_ended_by(self, rated: CandidateId, card: Scorecard, source: BookingId?) -> Bool {
  // Other people's ratings leave a booking alone.
  claim if result { card.interviewer == @interviewer and rated == @candidate }
  claim if card.interviewer == @interviewer and rated == @candidate {
    result == (source == @id or any skill, _ in card.ratings { @questions.has(skill) })
  }

  @candidate == rated
    and @interviewer == card.interviewer
    and (source == @id or @questions.any((skill, _) => card.ratings.has(skill)))
}

pub fn Booking.without(self, skill: SkillId) -> Booking {
  claim identical(result, Booking { ..self, questions: result.questions })
  claim every other: SkillId {
    result.questions.get(other) == if other == skill { none } else { @questions.get(other) }
  }

  claim result.questions.size <= @questions.size

  var shorter = self
  shorter.questions.retain((other, _) => other != skill)
  shorter
}
