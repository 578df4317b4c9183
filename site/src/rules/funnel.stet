// Where candidates drop out.
import ./candidate { Candidate, Exit, Stage }

// What became of everyone who's now at one stage or past it, or who dropped out from there. No
// history is kept, so someone who skipped it has passed it, and someone who was moved back to an
// earlier stage hasn't reached it.
pub data Step { stage: Stage, reached: Size, passed: Size, waiting: Size, left: Size }

pub fn step(candidates: [Candidate], stage: Stage) -> Step {
  claim result.reached == result.passed + result.waiting + result.left
  claim result.waiting == candidates.count(it => it.stage == stage and it.exit is none)
  claim result.waiting + result.left == candidates.count(it => it.stage == stage)

  Step {
    stage,
    reached: candidates.count(it => Int(it.stage) >= Int(stage)),
    passed: candidates.count(it => Int(it.stage) > Int(stage)),
    waiting: candidates.count(it => it.is_at(stage)),
    left: candidates.count(it => it.stage == stage and it.exit is not none),
  }
}

// The funnel starts with everyone, and nobody goes missing between one stage and the next.
pub proof fn everyone_is_accounted_for(candidates: [Candidate]) {
  claim step(candidates, :screening).reached == candidates.size
  claim step(candidates, :interviews).reached == step(candidates, :screening).passed
  claim step(candidates, :offer).reached == step(candidates, :interviews).passed
  claim step(candidates, :hired).reached == step(candidates, :offer).passed
  claim step(candidates, :hired).passed == 0
}

// Those who are still waiting could go either way, so they're left out of a stage's rate.
pub fn Step.decided(self) -> Int { @passed + @left }

pub fn Step.percent_lost(self) -> Int? {
  // It's the share of those who moved on or left, to within half a percent.
  spec gone = @passed + @left
  claim (result is none) == (gone == 0)
  claim if result is some(percent) { -gone <= 2 * (percent * gone - 100 * @left) <= gone }

  if @decided() == 0 { none } else { (@left * 100 + @decided() / 2) / @decided() }
}

// The steps that lose the largest share. There are several in a tie, and none if nobody has left.
pub fn leakiest(steps: [Step]) -> List<Step> {
  steps.filter(
    it => it.left > 0 and steps.all(other => it.left * other.decided() >= other.left * it.decided())
  )
}

// Why people left at a stage, and how many did, with the commonest reason first.
pub fn reasons(candidates: [Candidate], stage: Stage) -> List<(Exit, Int)> {
  counts =
    Exit.all.map(exit => (exit, Int(candidates.count(it => it.stage == stage and it.exit == exit))))
  counts.filter(((_, count)) => count > 0).sorted_by(((_, count)) => -count)
}
