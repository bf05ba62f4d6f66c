// One run: its plan along the road, and then the details.
import widgets/tabs
import ../../src/overviews { Overview }
import ../../src/scores
import ./crew_panel { CrewPanel }
import ./dispatching { DispatcherButtons }
import ./itinerary { Itinerary }
import ./labels { StageBadge }
import ./layout { Shell }
import ./no_plan { NoPlan }
import ./plan_panel { PlanPanel }
import ./reuse_offer { ReuseOffer }
import ./score_table { ScoreTable }
import ./scorecard { Scorecard }
import ./stage_notice { StageNotice }
import ./wording { departure }

view RunScreen(id: Text) at "/runs/{id}" in Shell {
  live run = await Server.overviews.one(id)

  // This comes with the run, so that the offer doesn't push the stars down a moment later.
  live has_earlier_scores = await Server.scores.has_earlier_scores(id)

  <title>{@run.details.title}</title>
  <Heading run={@run}/>
  <StageNotice stage={@run.stage}/>
  if @run.plan is none { <NoPlan route={@run.details.route}/> }
  <PlanPanel run={@run}/>
  <Sections key={id} run={@run}>
    view scorecard() {
      <Scorecard run={@run}>
        <ReuseOffer run={@run} has_earlier_scores={@has_earlier_scores}/>
      </Scorecard>
    }
  </Sections>
}

table Section | label: Str {
  itinerary   | "Itinerary"
  scorecard   | "Your scores"
  all_scores  | "All scores"
}

view Sections(run: Overview, scorecard: view()) {
  // A driver who can score has most likely come to do that.
  var chosen: Section = if run.scoring_refusal is none { :scorecard } else { :itinerary }
  live offered = Section.all.filter(it => it != :scorecard or run.my_scores is not none)
  live section: Section = if @offered.has(@chosen) { @chosen } else { :itinerary }

  <tabs.Tabs
    id="sections"
    aria-label="About this run"
    items={@offered}
    selected={@section}
    on.select={@chosen = value}
  >
    view label(item) { {item.label} }
  </tabs.Tabs>
  <tabs.Panel id="sections" class="stack">
    match @section {
      :itinerary => <div class="with-aside">
        <Itinerary details={run.details} plan={run.plan} tallies={run.tallies}/>
        <CrewPanel run={run}/>
      </div>
      :scorecard => <div class="stack screen-only">scorecard()</div>
      :all_scores => <div class="stack screen-only"><ScoreTable run={run}/></div>
    }
  </tabs.Panel>

  // A printed plan has the itinerary, whichever tab is open.
  if @section != :itinerary {
    <div class="paper-only">
      <Itinerary details={run.details} plan={run.plan} tallies={run.tallies}/>
    </div>
  }
}

view Heading(run: Overview) {
  live route = run.details.route

  <header>
    <hgroup>
      <div class="row"><h1>{run.details.title}</h1><StageBadge run={run}/></div>
      <p>"{@route.origin} to {@route.destination} · {departure(run.details)}"</p>
    </hgroup>
    if run.may_manage { <DispatcherButtons run={run}/> }
  </header>
}
