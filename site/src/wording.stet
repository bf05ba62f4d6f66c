// How times and points are written, on every screen.
import locale
import ../../src/overviews { CrewMember }
import ../../src/runs { Details }

pub fn duration(minutes: Int) -> Text {
  match (minutes / 60, minutes % 60) {
    (0, rest) => "{rest}m"
    (hours, 0) => "{hours}h"
    (hours, rest) => "{hours}h {rest}m"
  }
}

expect [45, 60, 200, 1_501].map(duration) == ["45m", "1h", "3h 20m", "25h 1m"]

pub fn signed(points: Int) -> Text {
  if points > 0 { "+{points}" } else if points < 0 { "−{-points}" } else { "0" }
}

pub fn average(stars: F64?) -> Text { stars?.to_fixed(1) else "–" }

pub fn departure(details: Details) -> Text {
  weekday = locale.date(details.date, :short_weekday)
  "{weekday} {locale.date(details.date)}, {locale.time(details.leaves_at)}"
}

pub fn turnout(crew: [CrewMember]) -> Text {
  if crew.is_empty() { return "no drivers yet" }
  scorers = crew.count(member => member.stops_scored > 0)
  "{scorers} of {crew.size.with_noun("driver", "drivers")} scored"
}
