// One run: its plan along the road, and then the details.
import ../../src/overviews { Overview }
import ./itinerary { Itinerary }
import ./labels { StageBadge }
import ./layout { Shell }
import ./no_plan { NoPlan }
import ./plan_panel { PlanPanel }
import ./wording { departure }

view RunScreen(id: Text) at "/runs/{id}" in Shell {
  live run = await Server.overviews.one(id)

  <title>{@run.details.title}</title>
  <Heading run={@run}/>
  if @run.plan is none { <NoPlan route={@run.details.route}/> }
  <PlanPanel run={@run}/>
  if @run.plan is some(stops) {
    <Itinerary route={@run.details.route} stops={stops} tallies={@run.tallies}/>
  }
}

view Heading(run: Overview) {
  live route = run.details.route

  <header>
    <hgroup>
      <div class="row"><h1>{run.details.title}</h1><StageBadge run={run}/></div>
      <p>"{@route.origin} to {@route.destination} · {departure(run.details)}"</p>
    </hgroup>
  </header>
}
