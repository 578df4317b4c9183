// Moving a candidate works the same way by a drag, a card's button or a menu.
import ../rules/candidate { Candidate, CandidateId, Stage }
import ../rules/job { Job }
import ../rules/pipeline
import ./bookings { with_cancellations }
import ./overlays
import ./workspace

// Makes the move at once, unless it's a new offer that's blocked or in doubt.
pub fn request(job: Job, candidate: Candidate, to: Stage, before: CandidateId? = none) {
  is_clear = job.can_offer(candidate) and pipeline.concerns(job, candidate).is_empty()
  if to == :offer and not candidate.holds_offer() and not is_clear {
    overlays.open_form(candidate.id, :offer(before))
  } else {
    make(candidate, to, before)
  }
}

// The card lands just above `before`, or else at the foot of its column.
pub fn make(candidate: Candidate, to: Stage, before: CandidateId?) -> ignorable Bool {
  workspace.change(news(candidate, to), job => {
    pipeline.move(edit job, candidate.id, to)
    job.reorder_candidate(candidate.id, before)
  })
}

fn news(candidate: Candidate, to: Stage) -> Text {
  if to == candidate.stage { return "" }
  match (candidate.holds_offer(), to) {
    (_, :hired) => with_cancellations("{candidate.name} accepted the offer.", candidate.id)
    (false, :offer) => "{candidate.name} has an offer."
    (true, :offer) => "The offer to {candidate.name} is open again."
    (true, _) => "The offer to {candidate.name} was taken back."
    (false, _) => "{candidate.name} moved to {to.label}."
  }
}
