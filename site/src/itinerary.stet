// A plan from top to bottom: each place where the convoy pulls in, and each leg between them.
// With a timetable, it's grouped by day and has the times.
import icons { Icon }
import ../../share/route { Leg, Place, Route }
import ../../share/scoring { Aspect, Tally }
import ../../share/times
import ../../src/runs { Details }
import ./labels { AspectIcon, MustStopBadge, Points }
import ./wording { average, clock, duration }

pub view Itinerary(details: Details, plan: List<Place>?, tallies: List<Tally>) {
  live route = details.route

  if plan is some(stops) and @route.nights(stops) is some(nights) {
    <div class="stack">
      if @route.timetable is not none {
        <p class="clock-note muted">
          "All times are on {@route.origin}'s clock as it reads at departure, ignoring state borders and daylight saving."
        </p>
      }
      for i, day in @route.legs(nights) key day.from {
        if @route.timetable is not none {
          <h2 class="day">
            "Day {i + 1} "
            <small>"{duration(@route.minutes_between(day.from, day.to))} of driving"</small>
          </h2>
        }
        <Timeline details={details} stops={stops} day={day} number={i + 1} tallies={tallies}/>
      }
    </div>
  } else {
    <p class="empty">"There will be an itinerary once a plan fits."</p>
  }
}

// One day's driving, which with no timetable is the whole road.
view Timeline(details: Details, stops: List<Place>, day: Leg, number: Int, tallies: List<Tally>) {
  live route = details.route
  live timed = times.of_legs(@route, stops)

  <ol class="itinerary">
    for i, leg in @route.legs(stops) key leg.from {
      if leg.from < day.from or day.to < leg.to { continue }
      if leg.from == day.from {
        <li class="halt">
          <Pin route={@route} place={leg.from} number={i} day={day}/>
          <h3>{@route.name_of(leg.from)}</h3>
          if @timed is some(legs) {
            <div class="times">
              <span>"Leave " <b>{clock(details, legs[i].leaves)}</b></span>
              if i > 0 {
                <span>"after {duration(legs[i].leaves - legs[i - 1].arrives)} of rest"</span>
              }
            </div>
          }
        </li>
      }
      <Drive route={@route} leg={leg}/>
      <li class="halt">
        <Pin route={@route} place={leg.to} number={i + 1} day={day}/>
        <div class="heading">
          <h3>{@route.name_of(leg.to)}</h3>
          if @route.must_stop_at(leg.to) { <MustStopBadge/> }
        </div>
        if leg.to != @route.end() { <Verdict tally={tallies[leg.to - 1]}/> }
        if @timed is some(legs) {
          <div class="times">
            <span>"Arrive " <b>{clock(details, legs[i].arrives, legs[i].leaves)}</b></span>
            if leg.to != day.to {
              <span>"Leave " <b>{clock(details, legs[i + 1].leaves, legs[i].arrives)}</b></span>
            } else if leg.to != @route.end() {
              <span class="badge overnight"><Icon name={icons.moon}/>"Night {number}"</span>
            }
          </div>
        }
      </li>
    }
  </ol>
}

view Pin(route: Route, place: Place, number: Int, day: Leg) {
  if place == 0 {
    <span class="pin terminal"><Icon name={icons.truck}/></span>
  } else if place == route.end() {
    <span class="pin terminal"><Icon name={icons.flag}/></span>
  } else if place == day.from or place == day.to {
    <span class="pin night"><Icon name={icons.moon}/>"{number}"</span>
  } else {
    <span class="pin">"{number}"</span>
  }
}

view Drive(route: Route, leg: Leg) {
  live minutes = route.minutes_between(leg.from, leg.to)
  live spare = route.longest_leg - @minutes
  live passed = route.stops[leg.from..leg.to - 1].map(stop => Text(stop.name))

  <li class="drive">
    <strong>{duration(@minutes)}</strong>
    <div class="gauge"><div style.width="{@minutes * 100 / route.longest_leg}%"></div></div>
    <span class="spare">
      if @spare == 0 { "Right on the limit" } else { "{duration(@spare)} to spare" }
    </span>
    if not @passed.is_empty() { <small>"Passes {@passed.join(" · ")}"</small> }
  </li>
}

view Verdict(tally: Tally) {
  <div class="verdict">
    if tally.drivers == 0 {
      <span>"Not scored"</span>
    } else {
      for aspect in Aspect.all {
        <span>
          <AspectIcon aspect={aspect}/>"{aspect.label} {average(tally.votes(aspect).average())}"
        </span>
      }
      <Points points={tally.points()}/>
    }
  </div>
}
