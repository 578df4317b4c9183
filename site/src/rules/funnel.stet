// Where candidates drop out.
import ./candidate { Candidate, Exit, Stage }

// What became of everyone who has reached one stage. Someone who skipped it has passed it. At
// Hired, those who are `waiting` are the hires.
pub data Step {
  stage: Stage,
  reached: Size,
  passed: Size,
  waiting: Size,
  moved_back: Size,
  left: Size,
}

pub fn step(candidates: [Candidate], stage: Stage) -> Step {
  claim result.reached == result.passed + result.waiting + result.moved_back + result.left
  claim result.passed == candidates.count(it => Int(it.reached()) > Int(stage))
  claim result.left == candidates.count(it => it.reached() == stage and it.exit is not none)

  // Someone who's in play is counted in their column, unless they were moved back from an offer.
  claim result.waiting
    == candidates.count(it => it.is_at(stage) and (it.holds_offer() or not it.has_had_offer()))
  claim result.moved_back
    == if stage == :offer {
      candidates.count(it => it.has_had_offer() and (it.is_at(:screening) or it.is_at(:interviews)))
    } else {
      0
    }

  claim if stage == :offer { result.reached == candidates.count(it => it.has_had_offer()) }
  claim if stage == :hired { result.reached == candidates.count(it => it.is_at(:hired)) }

  Step {
    stage,
    reached: candidates.count(it => Int(it.reached()) >= Int(stage)),
    passed: candidates.count(it => Int(it.reached()) > Int(stage)),
    waiting: candidates.count(it => it.reached() == stage and it.is_at(stage)),
    moved_back: candidates.count(
      it => it.reached() == stage and it.exit is none and it.stage != stage
    ),
    left: candidates.count(it => it.reached() == stage and it.exit is not none),
  }
}

// The funnel starts with everyone, and nobody goes missing between one stage and the next.
pub proof fn everyone_is_accounted_for(candidates: [Candidate]) {
  claim step(candidates, :screening).reached == candidates.size
  claim step(candidates, :interviews).reached == step(candidates, :screening).passed
  claim step(candidates, :offer).reached == step(candidates, :interviews).passed
  claim step(candidates, :hired).reached == step(candidates, :offer).passed
  claim step(candidates, :hired).passed == 0
}

spec fn counted_at(candidates: [Candidate], stage: Stage) -> Int {
  here = step(candidates, stage)
  here.left + here.waiting + here.moved_back
}

// Each candidate is counted as dropped out, still there, moved back or hired, at just one stage.
pub proof fn everyone_is_counted_once(candidates: [Candidate], stage: Stage) {
  claim counted_at(candidates, stage) == candidates.count(it => it.reached() == stage)
  claim counted_at(candidates, :screening)
      + counted_at(candidates, :interviews)
      + counted_at(candidates, :offer)
      + counted_at(candidates, :hired)
    == candidates.size
}

// Those who are waiting or were moved back could go either way, so a stage's rate leaves them out.
pub fn Step.decided(self) -> Int { @passed + @left }

pub fn Step.percent_lost(self) -> Int? {
  // It's the share of those who moved on or left, to within half a percent.
  spec gone = @passed + @left
  claim (result is none) == (gone == 0)
  claim if result is some(percent) { -gone <= 2 * (percent * gone - 100 * @left) <= gone }

  if @decided() == 0 { none } else { (@left * 100 + @decided() / 2) / @decided() }
}

// The steps that lose the largest share. There are several in a tie, and none if nobody has left.
pub fn leakiest(steps: [Step]) -> List<Step> {
  steps.filter(
    it => it.left > 0 and steps.all(other => it.left * other.decided() >= other.left * it.decided())
  )
}

// Why people left at a stage, and how many did, with the commonest reason first.
pub fn reasons(candidates: [Candidate], stage: Stage) -> List<(Exit, Int)> {
  counts = Exit.all.map(
    exit => (exit, Int(candidates.count(it => it.reached() == stage and it.exit == exit)))
  )
  counts.filter(((_, count)) => count > 0).sorted_by(((_, count)) => -count)
}
