// Where candidates drop out.
import ./candidate { Candidate, Exit, Stage }

// What became of everyone who got as far as one stage. Someone who skipped it has passed it.
pub data Step { stage: Stage, reached: Size, passed: Size, waiting: Size, left: Size }

pub fn step(candidates: [Candidate], stage: Stage) -> Step {
  // Everyone who reached the stage is counted exactly once.
  claim result.reached == result.passed + result.waiting + result.left

  Step {
    stage,
    reached: candidates.count(it => Int(it.stage) >= Int(stage)),
    passed: candidates.count(it => Int(it.stage) > Int(stage)),
    waiting: candidates.count(it => it.is_at(stage)),
    left: candidates.count(it => it.stage == stage and it.exit is not none),
  }
}

// Those who are still waiting could go either way, so they're left out of a stage's rate.
pub fn Step.decided(self) -> Int { @passed + @left }

pub fn Step.percent_lost(self) -> Int? {
  claim (result is none) == (@decided() == 0)

  if @decided() == 0 { none } else { (@left * 100 + @decided() / 2) / @decided() }
}

// The steps that lose the largest share. There are several in a tie, and none if nobody has left.
pub fn leakiest(steps: [Step]) -> List<Step> {
  steps.filter(
    it => it.left > 0 and steps.all(other => it.left * other.decided() >= other.left * it.decided())
  )
}

// Why people left at a stage, and how many did, with the commonest reason first.
pub fn reasons(candidates: [Candidate], stage: Stage) -> List<(Exit, Int)> {
  counts =
    Exit.all.map(exit => (exit, Int(candidates.count(it => it.stage == stage and it.exit == exit))))
  counts.filter(((_, count)) => count > 0).sorted_by(((_, count)) => -count)
}
