import icons { Icon }
import ../rules/candidate { Candidate, Stage }
import ../rules/job { Job }
import ../state/moves
import ../state/overlays

// The button that takes a candidate to their next stage. It shows a lock if that would be refused.
pub view AdvanceButton(job: Job, candidate: Candidate, ...button) {
  // A card that moves is drawn anew in its next column, which would lose the focus.
  fn advance(to: Stage) {
    moves.request(job, candidate, to)
    if overlays.form is none { Window.focus("card-{candidate.id}") }
  }

  next = Stage.all.get(Int(candidate.stage) + 1) else return
  label = if next == :hired { "Accepted" } else { next.label }
  is_locked = next == :offer and not job.can_offer(candidate)
  <button
    aria-label="{label}: {candidate.name}"
    data-tip={if is_locked { "See what's in the way" } else { none }}
    on.click={advance(next)}
    ...
  >
    <Icon name={if is_locked { icons.lock } else { icons.arrow_right }}/>
    {label}
  </button>
}
