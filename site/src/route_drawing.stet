// The road from left to right, with each stretch as wide as it is long, and an arch over each leg.
// A stretch or a leg that's too short for its pins, its time or its names is drawn wider.
import icons { Icon }
import ../../share/route { Leg, Place, Route }
import ./wording { duration, plan_summary }

// Paper and a thumbnail can't scroll, so for a route with more they draw only the plan's stops.
const most_stops_without_scrolling = 18

// With no plan, it marks the stretches that are over the limit instead.
pub view RouteDrawing(route: Route, plan: List<Place>?, is_small: Bool = false) {
  live stops = plan else []
  live nights = route.nights(@stops) else []
  live legs = if plan is none { route.stretches() } else { route.legs(@stops) }
  live is_crowded = route.stops.size > most_stops_without_scrolling

  <div
    class="drawing"
    class.thumbnail={is_small}
    class.crowded={@is_crowded}
    style.--thumbnail-dots="{2 + if @is_crowded { @stops.size } else { route.stops.size }}"
    role="img"
    aria-label={plan_summary(route, plan)}
  >
    <div class="track">
      // The style sheet shows this only while the track is wider than the drawing.
      if not is_small {
        <div class="overhang screen-only">
          <p class="scroll-hint">"Scroll sideways to reach {route.destination} →"</p>
        </div>
      }
      <div class="legs">
        <div class="start"><Marker route={route} stops={@stops} nights={@nights} place={0}/></div>
        for leg in @legs key leg.from {
          minutes = route.minutes_between(leg.from, leg.to)
          is_too_long = not route.can_drive(leg)
          <div class="leg" class.too-long={is_too_long} style.flex-grow="{minutes}">
            <div class="sky">
              if plan is not none or is_too_long {
                <div class="arch"><span>{duration(minutes)}</span></div>
              }
            </div>
            <div class="road">
              for place in leg.from + 1..=leg.to {
                <div class="stretch" style.flex-grow="{route.minutes_between(place - 1, place)}">
                  <Marker route={route} stops={@stops} nights={@nights} place={place}/>
                </div>
              }
            </div>
          </div>
        }
      </div>
    </div>
  </div>
  if not is_small and not @nights.is_empty() {
    <p class="key muted">
      <Icon name={icons.moon}/>"marks a night. Any other numbered stop is a break."
    </p>
  }
}

view Marker(route: Route, stops: List<Place>, nights: List<Place>, place: Place) {
  <div
    class="marker"
    class.terminal={place == 0 or place == route.end()}
    class.chosen={stops.has(place)}
    class.night={nights.has(place)}
  >
    <span class="dot">
      if nights.has(place) { <Icon name={icons.moon}/> }
      if stops.find(place) is some(index) { "{index + 1}" }
    </span>
    <span class="place">{route.name_of(place)}</span>
  </div>
}
