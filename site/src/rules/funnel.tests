import ./helpers { person }

fn at(stage: Stage, exit: Exit? = none) -> Candidate { Candidate { ..person("Ada"), stage, exit } }

fn worst(candidates: [Candidate]) -> List<Stage> {
  leakiest(Stage.all.map(stage => step(candidates, stage))).map(it => it.stage)
}

test "people who are still waiting don't make a stage look better" {
  people = [at(:screening), at(:screening, exit: :pay), at(:screening, exit: :pay), at(:hired)]
  expect step(people, :screening)
    == Step { stage: :screening, reached: 4, passed: 1, waiting: 1, moved_back: 0, left: 2 }
  expect step(people, :screening).percent_lost() == 67
  expect step([at(:screening)], :screening).percent_lost() is none
}

test "the leakiest stage goes by share, and not by number" {
  early = at(:screening, exit: :pay)
  expect worst([early, early, at(:offer, exit: :pay)]) == [:offer]
  expect worst([early, early, at(:offer, exit: :pay), at(:hired)]) == [:screening, :offer]
  expect worst([at(:hired)]) == [] and worst([]) == []
}

test "reasons are those of one stage, commonest first" {
  people = [
    at(:offer, exit: :pay),
    at(:offer, exit: :too_slow),
    at(:offer, exit: :too_slow),
    at(:screening, exit: :pay),
  ]
  expect reasons(people, :offer) == [(:too_slow, 2), (:pay, 1)]
}

test "someone who's moved back has moved on from their column, and isn't in Offer's rate" {
  column = each(Stage.screening, Stage.interviews)
  people = [Candidate { ..at(column), is_moved_back: true }]
  expect step(people, column)
    == Step { stage: column, reached: 1, passed: 1, waiting: 0, moved_back: 0, left: 0 }
  expect step(people, :offer).moved_back == 1 and step(people, :offer).percent_lost() is none
}
