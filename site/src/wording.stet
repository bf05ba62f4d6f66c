// How times and points are written, on every screen.
import locale
import ../../share/route { Place, Route }
import ../../share/times { minutes_in_a_day }
import ../../src/overviews { CrewMember }
import ../../src/runs { Details }

pub fn duration(minutes: Int) -> Text {
  match (minutes / 60, minutes % 60) {
    (0, rest) => "{rest}m"
    (hours, 0) => "{hours}h"
    (hours, rest) => "{hours}h {rest}m"
  }
}

expect [45, 60, 200, 1_501].map(duration) == ["45m", "1h", "3h 20m", "25h 1m"]

pub fn signed(points: Int) -> Text {
  if points > 0 { "+{points}" } else if points < 0 { "−{-points}" } else { "0" }
}

pub fn average(stars: F64?) -> Text { stars?.to_fixed(1) else "–" }

pub fn departure(details: Details) -> Text {
  weekday = locale.date(details.date, :short_weekday)
  "{weekday} {locale.date(details.date)}, {locale.time(details.leaves_at)}"
}

// What the start's clock reads this long after the departure. The date is left out if it's the same
// as at `earlier`.
pub fn clock(details: Details, minutes: Int, earlier: Int? = none) -> Text {
  time_of_day = time_after(details, minutes)
  if earlier is some(then)
      and midnights_passed(details, then) == midnights_passed(details, minutes) {
    return time_of_day
  }

  "{date_after(details, minutes)}, {time_of_day}"
}

pub fn time_after(details: Details, minutes: Int) -> Text {
  locale.time(details.leaves_at.plus(1m * minutes))
}

pub fn date_after(details: Details, minutes: Int) -> Text {
  days = midnights_passed(details, minutes)

  // The calendar ends with the year 9999.
  date = details.date.plus_days(days) else return "{days.with_noun("day", "days")} after leaving"
  "{locale.date(date, :short_weekday)} {locale.date(date, :month_and_day)}"
}

fn midnights_passed(details: Details, minutes: Int) -> Int {
  (details.leaves_at.ms_since_midnight() / 60_000 + minutes) / minutes_in_a_day
}

pub fn turnout(crew: [CrewMember]) -> Text {
  turnout_of(crew.count(member => member.stops_scored > 0), crew.size)
}

// The turnout once everyone has scored, which steady_stars.SteadyText keeps room for.
pub fn longest_turnout(crew: [CrewMember]) -> Text { turnout_of(crew.size, crew.size) }

fn turnout_of(scorers: Int, drivers: Int) -> Text {
  if drivers == 0 { return "no drivers yet" }
  "{scorers} of {drivers.with_noun("driver", "drivers")} scored"
}

pub fn night_count(route: Route, stops: [Place]) -> Text {
  count = route.night_count(stops)
  if count == 0 { "no nights" } else { count.with_noun("night", "nights") }
}

// Returns none if there's no plan, or no timetable.
pub fn nights_and_arrival(details: Details, plan: List<Place>?) -> Text? {
  stops = try plan
  arrival = try times.arrival(details.route, stops)
  "Arrives {clock(details, arrival)}, with {night_count(details.route, stops)}"
}

// A place's name may have a comma in it, so the stops are separated by dots.
pub fn plan_summary(route: Route, plan: List<Place>?) -> Text {
  ends = "{route.origin} to {route.destination}"
  stops = plan else return "{ends}, with no plan that fits"
  if stops.is_empty() { return "{ends}, without stopping" }
  nights = route.nights(stops) else []
  names = stops.map(place => route.name_of(place) + if nights.has(place) { " (night)" } else { "" })
  "{ends}, stopping at {names.join(" · ")}"
}
