import ./helpers { booking_of, card, job_with, person, required }

const ada = CandidateId("Ada")
const bo = CandidateId("Bo")
const sql = SkillId("SQL")
const excuse = Exception { reason: "She wrote the book on it.", signed_by: "Mo" }

test "an exception covers one skill of one candidate" {
  var job = job_with([required("SQL"), required("Go")], [person("Ada"), person("Bo")], openings: 2)
  attach_exception(edit job, ada, sql, excuse)
  expect move(edit job, ada, :offer) fails :unrated_skill
  attach_exception(edit job, ada, SkillId("Go"), excuse)
  move(edit job, ada, :offer)
  expect move(edit job, bo, :offer) fails :unrated_skill
}

test "what an offer rests on can't be taken away until something else covers the skill" {
  var job = job_with([required("SQL")], [person("Ada", [card("Ivo", [("SQL", 3)])])])
  move(edit job, ada, :offer)
  expect remove_scorecard(edit job, ada, 0) fails :unrated_skill
  attach_exception(edit job, ada, sql, excuse)
  remove_scorecard(edit job, ada, 0)
  expect remove_exception(edit job, ada, sql) fails :unrated_skill
  expect add_scorecard(edit job, ada, card("Ivo", [])) fails :empty_scorecard
  add_scorecard(edit job, ada, card("Ivo", [("SQL", 2)]))
  remove_exception(edit job, ada, sql)
}

test "a hire needs an offer first, and takes no second opening" {
  var job = job_with([], [person("Ada")])
  expect move(edit job, ada, :hired) fails :no_offer_to_accept
  move(edit job, ada, :offer)
  move(edit job, ada, :hired)
  expect job.free_openings() == 0
}

test "a hire who backs out frees the opening, and comes back without an offer" {
  var job = job_with([], [Candidate { ..person("Ada"), stage: :hired }, person("Bo")])
  drop_out(edit job, ada, :pay)
  expect find(job, ada).stage == :offer
  expect move(edit job, ada, :offer) fails :has_left
  move(edit job, bo, :offer)
  bring_back(edit job, ada)
  expect find(job, ada).is_at(:interviews)
}

test "someone who's moved back holds no opening, and a new offer is checked like a first one" {
  rated = person("Bo", [card("Ivo", [("SQL", 3)])])
  var job = job_with([required("SQL")], [person("Ada"), rated])
  attach_exception(edit job, ada, sql, excuse)
  move(edit job, ada, :offer)
  move(edit job, ada, :interviews)
  expect move(edit job, ada, :hired) fails :no_offer_to_accept
  move(edit job, bo, :offer)
  expect move(edit job, ada, :offer) fails :too_many_offers
  move(edit job, bo, :interviews)
  remove_exception(edit job, ada, sql)
  expect move(edit job, ada, :offer) fails :unrated_skill
}

test "someone who has had an offer drops out at Offer from any column, and returns to Interviews" {
  var job = job_with([], [person("Ada")])
  for to in [Stage.offer, each(Stage.all), each(Stage.screening, Stage.interviews)] {
    move(edit job, ada, to)
  }

  drop_out(edit job, ada, :pay)
  expect find(job, ada).stage == :offer
  bring_back(edit job, ada)
  expect find(job, ada).is_at(:interviews) and find(job, ada).has_had_offer()
}

test "a scorecard ends its own booking, and its author's others on a skill that it rates" {
  var job =
    job_with([required("SQL"), required("Go"), required("CSS")], [person("Ada"), person("Bo")])
  job.put_booking(booking_of("Ada", "Ivo", 0, ["SQL"]))
  job.put_booking(booking_of("Ada", "Ivo", 100, ["Go"]))
  job.put_booking(booking_of("Bo", "Ivo", 200, ["SQL"]))
  first: BookingId? = job.bookings[0].id
  (author, skill, source, left) = each(
    ("Ivo", "CSS", first, "100 200"),
    ("Ivo", "Go", first, "200"),
    ("Ivo", "CSS", none, "0 100 200"),
    ("Ivo", "SQL", none, "100 200"),
    ("Jo", "SQL", first, "0 100 200"),
  )

  add_scorecard(edit job, ada, card(author, [(skill, 3)]), source)
  remove_scorecard(edit job, ada, 0)
  expect job.bookings.map(it => "{it.start}").join(" ") == left
}
