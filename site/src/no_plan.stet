// Says that no plan fits, why, and what would make one fit.
import icons { Icon }
import ../../share/obstacles
import ../../share/route { Leg, Route }
import ./wording { duration }

pub view NoPlan(route: Route) {
  live obstacle = obstacles.find(route)

  <div class="alert danger no-plan" role="status">
    <Icon name={icons.triangle_alert}/>
    <div>
      <strong>"No plan fits"</strong>
      match @obstacle {
        some(:too_far_apart(stretches)) => <LongStretches route={route} stretches={stretches}/>
        some(:nowhere_to_sleep(drives)) => <LongDays route={route} drives={drives}/>
        some(:needs_nights(count)) => <TooFewNights route={route} needed={count}/>
        some(:needs_stops(count)) => <TooFewStops route={route} needed={count}/>
        none => {}
      }
    </div>
  </div>
}

view LongStretches(route: Route, stretches: List<Leg>) {
  for stretch in stretches key stretch.from {
    ends = "{route.name_of(stretch.from)} to {route.name_of(stretch.to)}"
    over = route.minutes_between(stretch.from, stretch.to) - route.longest_leg
    <p>
      "{ends} is {duration(over)} over the {duration(route.longest_leg)} limit, and needs a stop in between."
    </p>
  }
}

view LongDays(route: Route, drives: List<Leg>) {
  timetable = route.timetable else return

  for drive in drives key drive.from {
    ends = "{route.name_of(drive.from)} to {route.name_of(drive.to)}"
    over = route.minutes_between(drive.from, drive.to) - timetable.longest_day
    <p>
      "{ends} is {duration(over)} over the {duration(timetable.longest_day)} daily limit, with nowhere to sleep on the way."
    </p>
  }
}

view TooFewNights(route: Route, needed: Int) {
  timetable = route.timetable else return

  <p>
    "Keeping every day within {duration(timetable.longest_day)} takes at least "
    "{needed.with_noun("night", "nights")}, and the timetable allows {timetable.most_nights}."
  </p>
}

view TooFewStops(route: Route, needed: Int) {
  <p>
    if route.has_a_must_stop() {
      "Pulling in at every “Must stop” and keeping "
    } else {
      "Keeping "
    }
    "every leg within {duration(route.longest_leg)} "
    if route.timetable is some(timetable) {
      "and every day within {duration(timetable.longest_day)}, "
      "with {timetable.most_nights.with_noun("night", "nights")} allowed, "
    }
    "takes at least "
    "{needed.with_noun("stop", "stops")}, and the schedule allows {route.most_stops}."
  </p>
}
