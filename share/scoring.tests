test "stars above three earn points, stars below cost them, and blanks are left out" {
  tally = Tally([Score { food: 5, showers: 1 }, Score { food: 4, shade: 5 }, Score {}])
  expect tally.points() == 2 - 2 + 1 + 2
  expect Aspect.all.map(aspect => tally.votes(aspect).average() else 0.0) == [4.5, 1.0, 5.0]
  expect tally.drivers == 2
}

test "a stop that nobody has scored is neutral, and has no average" {
  tally = Tally([])
  expect tally.points() == 0 and tally.food.average() is none
}

test "setting one aspect leaves the others alone" (score: Score, aspect: Aspect, stars: Stars?) {
  var changed = copy score
  changed.set_stars(aspect, stars)
  for other in Aspect.all {
    expect changed.stars(other) == if other == aspect { stars } else { score.stars(other) }
  }
}
