// When the convoy reaches and leaves each place. Times are in minutes after it first sets out.
import ./route { Place, Route, Timetable, leg_at }

// When one leg begins and ends.
pub data LegTimes { leaves: Int, arrives: Int }

pub const minutes_in_a_day = 1_440

// Returns the times of each of the plan's legs, or none if the run has no timetable.
pub fn of_legs(route: Route, stops: [Place]) -> List<LegTimes>? {
  // No leg is given less time than it takes, and no break or night is cut short.
  claim if result is some(times)
      and route.timetable is some(timetable)
      and route.nights(stops) is some(nights) {
    times.size == stops.size + 1 and keeps_to(route, timetable, stops, nights, times)
  }

  (timetable, nights) = (try route.timetable, try route.nights(stops))
  var times = List<LegTimes>(), leaves = 0, day_began = 0
  for i, leg in route.legs(stops) {
    invariant times.size == i and keeps_to(route, timetable, stops, nights, times)
    invariant if 0 < i <= stops.size {
      is_long_enough(timetable, nights.has(stops[i - 1]), leaves - times[i - 1].arrives)
    }

    arrives = leaves + route.minutes_between(leg.from, leg.to)
    times.push(LegTimes { leaves, arrives })
    if nights.has(leg.to) {
      leaves = max(day_began + minutes_in_a_day, arrives + timetable.shortest_rest)
      day_began = leaves
    } else {
      leaves = arrives + timetable.break_minutes
    }
  }

  times
}

// When the convoy reaches the finish.
pub fn arrival(route: Route, stops: [Place]) -> Int? { of_legs(route, stops)?.last()?.arrives }

spec fn keeps_to(
  route: Route,
  timetable: Timetable,
  stops: [Place],
  nights: [Place],
  times: [LegTimes],
) -> Bool {
  every i in 0..times.size {
    leg = leg_at(stops, route.end(), i)
    times[i].arrives - times[i].leaves == route.minutes_between(leg.from, leg.to)
      and if i > 0 {
        is_long_enough(timetable, nights.has(leg.from), times[i].leaves - times[i - 1].arrives)
      }
  }
}

spec fn is_long_enough(timetable: Timetable, is_night: Bool, minutes: Int) -> Bool {
  if is_night { minutes >= timetable.shortest_rest } else { minutes == timetable.break_minutes }
}
