// Says that no plan fits, why, and what would make one fit.
import icons { Icon }
import ../../share/obstacles
import ../../share/route { Leg, Route }
import ./wording { duration }

pub view NoPlan(route: Route) {
  live obstacle = obstacles.find(route)

  <div class="alert danger no-plan" role="status">
    <Icon name={icons.triangle_alert}/>
    <div>
      <strong>"No plan fits"</strong>
      match @obstacle {
        some(:too_far_apart(stretches)) => <LongStretches route={route} stretches={stretches}/>
        some(:needs_stops(count)) => <TooFewStops route={route} needed={count}/>
        none => {}
      }
    </div>
  </div>
}

view LongStretches(route: Route, stretches: List<Leg>) {
  for stretch in stretches key stretch.from {
    ends = "{route.name_of(stretch.from)} to {route.name_of(stretch.to)}"
    over = route.minutes_between(stretch.from, stretch.to) - route.longest_leg
    <p>
      "{ends} is {duration(over)} over the {duration(route.longest_leg)} limit, and needs a stop in between."
    </p>
  }
}

view TooFewStops(route: Route, needed: Int) {
  <p>
    "Keeping every leg within {duration(route.longest_leg)} takes at least "
    "{needed.with_noun("stop", "stops")}, and the schedule allows {route.most_stops}."
  </p>
}
