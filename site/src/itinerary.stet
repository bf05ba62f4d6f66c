// A plan from top to bottom: each place where the convoy pulls in, and each leg between them.
import icons { Icon }
import ../../share/route { Leg, Place, Route }
import ../../share/scoring { Aspect, Tally }
import ./labels { AspectIcon, Points }
import ./wording { average, duration }

pub view Itinerary(route: Route, plan: List<Place>?, tallies: List<Tally>) {
  if plan is some(stops) {
    <Timeline route={route} stops={stops} tallies={tallies}/>
  } else {
    <p class="empty">"There will be an itinerary once a plan fits."</p>
  }
}

view Timeline(route: Route, stops: List<Place>, tallies: List<Tally>) {
  <ol class="itinerary">
    <li class="halt">
      <span class="pin terminal"><Icon name={icons.truck}/></span>
      <h3>{route.origin}</h3>
    </li>
    for i, leg in route.legs(stops) key leg.from {
      <Drive route={route} leg={leg}/>
      <li class="halt">
        if leg.to == route.end() {
          <span class="pin terminal"><Icon name={icons.flag}/></span>
          <h3>{route.destination}</h3>
        } else {
          <span class="pin">"{i + 1}"</span>
          <h3>{route.name_of(leg.to)}</h3>
          <Verdict tally={tallies[leg.to - 1]}/>
        }
      </li>
    }
  </ol>
}

view Drive(route: Route, leg: Leg) {
  live minutes = route.minutes_between(leg.from, leg.to)
  live spare = route.longest_leg - @minutes
  live passed = route.stops[leg.from..leg.to - 1].map(stop => Text(stop.name))

  <li class="drive">
    <strong>{duration(@minutes)}</strong>
    <div class="gauge"><div style.width="{@minutes * 100 / route.longest_leg}%"></div></div>
    <span class="spare">
      if @spare == 0 { "Right on the limit" } else { "{duration(@spare)} to spare" }
    </span>
    if not @passed.is_empty() { <small>"Passes {@passed.join(" · ")}"</small> }
  </li>
}

view Verdict(tally: Tally) {
  <div class="verdict">
    if tally.drivers == 0 {
      <span>"Not scored"</span>
    } else {
      for aspect in Aspect.all {
        <span>
          <AspectIcon aspect={aspect}/>"{aspect.label} {average(tally.votes(aspect).average())}"
        </span>
      }
      <Points points={tally.points()}/>
    }
  </div>
}
