// A field that's in none of the parts could be lost at a reload with no notice. A draft can't be
// taken apart by a pattern, so these take apart a run, and a new field won't compile until it's
// listed here.
import messages
import time
import ../../share/route { Route, Stop, Timetable, road, with_nights }

with Intl = messages.English {}

// Each of these returns a copy of the value for each of its fields, with just that one changed.
fn run_changes(run: Details) -> List<Details> {
  Details { title, date, leaves_at, route } = run
  route_changes(route).map(changed => Details { ..run, route: changed }) + [
    Details { ..run, title: "{title}s" },
    Details { ..run, date: date.plus_days(1) else never },
    Details { ..run, leaves_at: leaves_at.plus(1m) },
  ]
}

fn route_changes(route: Route) -> List<Route> {
  Route { origin, stops, destination, final_minutes, longest_leg, most_stops, timetable } = route
  stop_changes(stops[0]).map(changed => Route { ..route, stops: [changed] })
    + timetable_changes(timetable else never).map(changed => Route { ..route, timetable: changed })
    + [
      Route { ..route, origin: "{origin}s" },
      Route { ..route, stops: [] },
      Route { ..route, destination: "{destination}s" },
      Route { ..route, final_minutes: final_minutes + 1 },
      Route { ..route, longest_leg: longest_leg + 1 },
      Route { ..route, most_stops: most_stops + 1 },
      Route { ..route, timetable: none },
    ]
}

fn stop_changes(stop: Stop) -> List<Stop> {
  Stop { id, name, minutes, can_sleep, must_stop } = stop
  [
    Stop { ..stop, id: id + 1 },
    Stop { ..stop, name: "{name}s" },
    Stop { ..stop, minutes: minutes + 1 },
    Stop { ..stop, can_sleep: not can_sleep },
    Stop { ..stop, must_stop: not must_stop },
  ]
}

fn timetable_changes(timetable: Timetable) -> List<Timetable> {
  Timetable { break_minutes, longest_day, shortest_rest, most_nights } = timetable
  [
    Timetable { ..timetable, break_minutes: break_minutes + 1 },
    Timetable { ..timetable, longest_day: longest_day + 1 },
    Timetable { ..timetable, shortest_rest: shortest_rest + 1 },
    Timetable { ..timetable, most_nights: most_nights + 1 },
  ]
}

test "a change to any field of a run changes one of the form's parts" {
  run = Details {
    title: "Fuel run",
    date: time.Date.parse("2027-03-04") else never,
    leaves_at: time.TimeOfDay.of(5, 30, 0) else never,
    route: with_nights(road([120, 80], 240, 1), 360, 1, []),
  }

  for changed in run_changes(run) {
    expect parts_of(Draft.of(changed)) != parts_of(Draft.of(run))
  }
}
