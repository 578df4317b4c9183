import ./helpers { card, optional, person, required }

test "voices on one side of the bar establish a skill, at their median" {
  expect weigh([]) == :untested
  expect weigh([1]) == :established(10)
  expect weigh([4, 3]) == :established(35)
  expect weigh([2, 1, 2]) == :established(20)
  expect weigh([4, 1, 3, 4]) == :established(35)
  expect weigh([4, 1, 3, 4, 4]) == :established(40)
}

test "a split is disputed until one side has two thirds" {
  expect weigh([2, 3]) == :disputed
  expect weigh([3, 1, 3]) == :established(30)
  expect weigh([2, 4, 2]) == :established(20)
  expect weigh([4, 1, 4, 1]) == :disputed
  expect weigh([4, 1, 4, 1, 4]) == :disputed
}

test "an established level is on the majority's side of the bar" (given: List<Score>) {
  found = weigh(given)
  if found is :established(_) {
    expect found.is_below_bar() == (given.count(score => score <= 2) * 2 > given.size)
  }
}

test "an established level is what's left once the extremes are struck off" (given: List<Score>) {
  :established(level) = weigh(given) else return
  var middle = given.sorted()
  while middle.size > 2 {
    _ = middle.pop()
    _ = middle.remove(0)
  }

  expect level * middle.size == middle.sum(score => score * 10)
}

test "an interviewer who rates a skill again replaces only that rating" {
  ada = person("Ada", [card("Ivo", [("SQL", 1), ("Go", 3)]), card("Ivo", [("SQL", 4)])])
  expect finding(ada, SkillId("SQL")) == :established(40)
  expect finding(ada, SkillId("Go")) == :established(30)
}

test "saying it twice doesn't win a dispute" {
  ada = person("Ada", [
    card("Ivo", [("SQL", 4)]),
    card("Jo", [("SQL", 2)]),
    card("Ivo", [("SQL", 4)]),
  ])
  expect finding(ada, SkillId("SQL")) == :disputed
}

test "the average leaves out untested and disputed skills, and rounds to the nearest tenth" {
  skills = [required("SQL"), required("Go"), optional("CSS"), required("Maths"), required("Tact")]
  ada = person("Ada", [
    card("Ivo", [("SQL", 4), ("Go", 4), ("CSS", 3), ("Maths", 1)]),
    card("Jo", [("Maths", 3)]),
  ])
  expect average(ada, skills) == 37
  expect average(person("Bo"), skills) is none
  expect average(ada, []) is none
}
