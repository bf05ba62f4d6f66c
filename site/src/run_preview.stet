// Says whether a plan would fit the route that's in the form, and draws one with no scores.
import ../../share/planner
import ../../share/route { Route }
import ./no_plan { NoPlan }
import ./route_drawing { RouteDrawing }
import ./wording { duration, night_count }

pub view Preview(route: Route) {
  live plan = planner.best_plan(route, [])

  <div class="landscape stack">
    if @plan is some(stops) {
      <p role="status">
        <strong>"A plan fits. "</strong>
        "It's {duration(route.total_minutes())} of driving, and can be done with {stops.size.with_noun("stop", "stops")}"
        if route.timetable is not none { ", with {night_count(route, stops)}" }
        ". "
        "The drivers' scores will decide where the convoy pulls in"
        if route.has_a_must_stop() { ", apart from each “Must stop”" }
        "."
      </p>
    } else {
      <NoPlan route={route}/>
    }
    <RouteDrawing route={route} plan={@plan}/>
  </div>
}
