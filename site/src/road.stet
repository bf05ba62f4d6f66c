// The places of a route, their ticks, and the minutes between them. Each stretch is measured from
// the place before it, so these only make sense together.
import editing { Draft }
import ../../share/route { Minutes, PlaceName, Route, Stops }
import ./minutes_field { minutes_text }

pub data Road { origin: PlaceName, stops: Stops, destination: PlaceName, final_minutes: Minutes }

pub fn Road.new(route: Route) -> Road {
  // A new field won't compile until it's listed here.
  Route { origin, stops, destination, final_minutes, longest_leg: _, most_stops: _, timetable: _ } =
    route
  Road { origin, stops, destination, final_minutes }
}

// Returns none while any of its fields is blank or mistyped.
pub fn Road.from_draft(draft: Draft<Route>) -> Road? {
  Road {
    origin: try draft.origin.value(),
    stops: try draft.stops.value(),
    destination: try draft.destination.value(),
    final_minutes: try draft.final_minutes.value(),
  }
}

// All that the draft has of its road, whether or not it could be saved. It's only for comparing.
pub fn road_text(route: Draft<Route>) -> Text {
  stops = route.stops.map(stop => {
    ticks = "{stop.can_sleep.value() == true} {stop.must_stop.value() == true}"
    "{stop.id.value() else 0}\t{stop.name.text()}\t{minutes_text(stop.minutes)}\t{ticks}\n"
  })

  "{route.origin.text()}\n{stops.join("")}{route.destination.text()}\t{minutes_text(route.final_minutes)}"
}

pub fn Road.enter_in(self, edit draft: Draft<Route>) {
  draft.origin.set(@origin)
  draft.stops.set(@stops)
  draft.destination.set(@destination)
  draft.final_minutes.set(@final_minutes)
}

pub fn Road.with_limits_and_timetable_of(self, route: Route) -> Route {
  Road { origin, stops, destination, final_minutes } = self
  Route { ..route, origin, stops, destination, final_minutes }
}
