// The plan drawn along the road, with the figures to check it against the limits.
import icons { Icon }
import ../../share/route { Place }
import ../../share/times
import ../../src/overviews { Overview }
import ./route_drawing { RouteDrawing }
import ./steady_stars { SteadyDrawing, SteadyFigures, SteadyText }
import ./wording { date_after, duration, longest_turnout, signed, time_after, turnout }

pub view PlanPanel(run: Overview) {
  <div class="landscape">
    <div class="row">
      if run.stage is :posted(_) {
        <h2>"Posted plan"</h2>
        <button class="ghost small end screen-only" on.click={Window.print()}>
          <Icon name={icons.printer}/>"Print"
        </button>
      } else {
        <h2>
          if run.plan is none { "The road" } else { "Suggested plan" }
        </h2>
      }
    </div>
    <SteadyDrawing can_score={run.scoring_refusal is none}>
      <RouteDrawing route={run.details.route} plan={run.plan}/>
    </SteadyDrawing>
    if run.plan is some(stops) { <Figures run={run} stops={stops}/> }
  </div>
}

view Figures(run: Overview, stops: List<Place>) {
  live route = run.details.route
  live longest =
    @route.legs(stops).map(leg => @route.minutes_between(leg.from, leg.to)).max() else 0

  <SteadyFigures>
    <div><dt>"Stops"</dt><dd>"{stops.size}"</dd><dd>"of {@route.most_stops} allowed"</dd></div>
    <div>
      <dt>"Longest leg"</dt>
      <dd>{duration(@longest)}</dd>
      <dd>"limit {duration(@route.longest_leg)}"</dd>
    </div>
    <div>
      <dt>"Driving"</dt><dd>{duration(@route.total_minutes())}</dd><dd>"not counting breaks"</dd>
    </div>
    <div>
      <dt>"Points"</dt>
      <dd>{signed(stops.sum(place => run.tallies[place - 1].points()))}</dd>
      <dd>
        <SteadyText longest={longest_turnout(run.crew)}>{turnout(run.crew)}</SteadyText>
      </dd>
    </div>
    if @route.timetable is some(timetable) and times.arrival(@route, stops) is some(arrival) {
      <div>
        <dt>"Nights"</dt>
        <dd>"{@route.night_count(stops)}"</dd>
        <dd>"of {timetable.most_nights} allowed"</dd>
      </div>
      <div>
        <dt>"Arrives"</dt>
        <dd>{time_after(run.details, arrival)}</dd>
        <dd>{date_after(run.details, arrival)}</dd>
      </div>
    }
  </SteadyFigures>
}
