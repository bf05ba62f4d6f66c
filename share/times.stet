// When the convoy reaches and leaves each place. Times are in minutes after it first sets out.
import ./route { Place, Route }

// When one leg begins and ends.
pub data LegTimes { leaves: Int, arrives: Int }

pub const minutes_in_a_day = 1_440

// Returns the times of each of the plan's legs, or none if the run has no timetable.
pub fn of_legs(route: Route, stops: [Place]) -> List<LegTimes>? {
  (timetable, nights) = (try route.timetable, try route.nights(stops))
  var times = List<LegTimes>(), leaves = 0, day_began = 0
  for leg in route.legs(stops) {
    arrives = leaves + route.minutes_between(leg.from, leg.to)
    times.push(LegTimes { leaves, arrives })
    if nights.has(leg.to) {
      leaves = max(day_began + minutes_in_a_day, arrives + timetable.shortest_rest)
      day_began = leaves
    } else {
      leaves = arrives + timetable.break_minutes
    }
  }

  times
}

// When the convoy reaches the finish.
pub fn arrival(route: Route, stops: [Place]) -> Int? { of_legs(route, stops)?.last()?.arrives }
