import ./helpers { person }

fn at(stage: Stage, exit: Exit? = none) -> Candidate { Candidate { ..person("Ada"), stage, exit } }

fn worst(candidates: [Candidate]) -> List<Stage> {
  leakiest(Stage.all.map(stage => step(candidates, stage))).map(it => it.stage)
}

test "people who are still waiting don't make a stage look better" {
  people = [at(:screening), at(:screening, exit: :pay), at(:screening, exit: :pay), at(:hired)]
  expect step(people, :screening)
    == Step { stage: :screening, reached: 4, passed: 1, waiting: 1, left: 2 }
  expect step(people, :screening).percent_lost() == 67
  expect step([at(:screening)], :screening).percent_lost() is none
}

test "the leakiest stage goes by share, and not by number" {
  early = at(:screening, exit: :pay)
  expect worst([early, early, at(:offer, exit: :pay)]) == [:offer]
  expect worst([early, early, at(:offer, exit: :pay), at(:hired)]) == [:screening, :offer]
  expect worst([at(:hired)]) == [] and worst([]) == []
}

test "reasons are those of one stage, commonest first" {
  people = [
    at(:offer, exit: :pay),
    at(:offer, exit: :too_slow),
    at(:offer, exit: :too_slow),
    at(:screening, exit: :pay),
  ]
  expect reasons(people, :offer) == [(:too_slow, 2), (:pay, 1)]
}
