// Stars, and the points that they add up to.

pub table Aspect | label: Str {
  food           | "Food"
  showers        | "Showers"
  shade          | "Shade"
}

pub type Stars = Int where 1 <= it <= 5, "Give from 1 to 5 stars."

// Each star above this earns a stop a point, and each star below costs it one.
const neutral_stars = 3

// What one driver thinks of one stop.
pub data Score { food: Stars? = none, showers: Stars? = none, shade: Stars? = none }

pub fn Score.stars(self, aspect: Aspect) -> Stars? {
  match aspect {
    :food => @food
    :showers => @showers
    :shade => @shade
  }
}

pub fn Score.set_stars(edit self, aspect: Aspect, stars: Stars?) {
  match aspect {
    :food => @food = stars
    :showers => @showers = stars
    :shade => @shade = stars
  }
}

pub fn Score.is_blank(self) -> Bool { self == Score {} }

// The points that one driver gives a stop, written out without the code's own sums.
pub spec fn Score.worth(self) -> Int {
  star_worth(@food) + star_worth(@showers) + star_worth(@shade)
}

spec fn star_worth(stars: Stars?) -> Int {
  if stars is some(given) { given - 3 } else { 0 }
}

// All the stars that one aspect of a stop has been given, and how many drivers gave them.
pub data Votes { stars: Int, drivers: Int }

pub fn Votes.new(scores: [Score], aspect: Aspect) -> Votes {
  claim (result.stars, result.drivers) == stars_and_drivers(scores, aspect)
  claim result.points() == scores.sum(score => star_worth(score.stars(aspect)))

  given = scores.filter_map(score => score.stars(aspect))
  Votes { stars: given.sum(stars => Int(stars)), drivers: given.size }
}

pub fn Votes.average(self) -> F64? {
  if @drivers == 0 { none } else { F64(@stars) / F64(@drivers) }
}

fn Votes.points(self) -> Int { @stars - neutral_stars * @drivers }

// What the whole convoy thinks of one stop. `drivers` is how many have scored any of it.
pub data Tally { food: Votes, showers: Votes, shade: Votes, drivers: Int }

// What a Tally has to hold, for claims. It's just sums and counts, so it doesn't say who gave what.
pub spec data Totals { food: (Int, Int), showers: (Int, Int), shade: (Int, Int), drivers: Int }

pub spec fn totals_of(scores: [Score]) -> Totals {
  Totals {
    food: stars_and_drivers(scores, :food),
    showers: stars_and_drivers(scores, :showers),
    shade: stars_and_drivers(scores, :shade),
    drivers: scores.count(score => score != Score {}),
  }
}

spec fn stars_and_drivers(scores: [Score], aspect: Aspect) -> (Int, Int) {
  (
    scores.sum(score => Int(score.stars(aspect) else 0)),
    scores.count(score => score.stars(aspect) is not none),
  )
}

pub spec fn Tally.totals(self) -> Totals {
  Totals {
    food: (@food.stars, @food.drivers),
    showers: (@showers.stars, @showers.drivers),
    shade: (@shade.stars, @shade.drivers),
    drivers: @drivers,
  }
}

pub fn Tally.new(scores: [Score]) -> Tally {
  claim result.totals() == totals_of(scores)
  claim result.points() == scores.sum(score => score.worth())

  Tally {
    food: Votes(scores, :food),
    showers: Votes(scores, :showers),
    shade: Votes(scores, :shade),
    drivers: scores.count(score => not score.is_blank()),
  }
}

pub fn Tally.votes(self, aspect: Aspect) -> Votes {
  match aspect {
    :food => @food
    :showers => @showers
    :shade => @shade
  }
}

pub fn Tally.points(self) -> Int { @food.points() + @showers.points() + @shade.points() }
