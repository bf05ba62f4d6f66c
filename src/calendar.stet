// The day that it is, for deciding whether a run has left.
import time

// Perth's day is the last on the mainland to end, so no run counts as gone while it's still that
// day where it starts. Perth has no daylight saving.
const perth_offset = 8h

pub fn today(now: Moment) -> time.Date { time.date(now + perth_offset) }

test "the day ends at midnight in Perth" {
  midnight = time.parse("2027-03-02T00:00:00+08:00") else never
  expect "{today(midnight - 1s)}" == "2027-03-01" and "{today(midnight)}" == "2027-03-02"
}
