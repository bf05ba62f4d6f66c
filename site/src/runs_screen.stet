// The first screen has a card for each current run.
import icons { Icon }
import ../../src/account
import ../../src/overviews { Overview }
import ./labels { StageBadge }
import ./layout { Shell }
import ./route_drawing { RouteDrawing }
import ./wording { departure, duration, nights_and_arrival, turnout }

view RunsScreen() at "/" in Shell {
  live runs = await Server.overviews.current()
  live is_dispatcher = await Server.account.is_dispatcher()
  live coming = @runs.filter(run => not run.has_left)
  live gone = @runs.filter(run => run.has_left).reversed()

  <header>
    <h1>"Runs coming up"</h1>
    if @is_dispatcher {
      <a class="button primary" href="/runs/new"><Icon name={icons.plus}/>"New run"</a>
    }
  </header>
  if @coming.is_empty() {
    <NoRuns is_dispatcher={@is_dispatcher}/>
  } else {
    <Cards runs={@coming}/>
  }
  if not @gone.is_empty() {
    <section class="gone">
      <h2>"Left in the past week"</h2>
      <Cards runs={@gone}/>
    </section>
  }
}

view NoRuns(is_dispatcher: Bool) {
  <div class="empty">
    <Icon name={icons.truck}/>
    <h2>"Nothing on the road ahead"</h2>
    if is_dispatcher {
      <p>
        "Set up a run and assign its drivers. They score the stops, and you post the best plan."
      </p>
    } else {
      <p>"When a dispatcher puts you on a run, it will be here for you to score."</p>
    }
  </div>
}

view Cards(runs: List<Overview>) {
  <ul class="cards">
    for run in runs { <RunCard run={run}/> }
  </ul>
}

view RunCard(run: Overview) {
  live route = run.details.route

  <li class="card">
    <div class="top">
      <h3><a href="/runs/{run.id}">{run.details.title}</a></h3>
      <StageBadge run={run}/>
    </div>
    <p class="muted">{departure(run.details)}</p>
    <div class="strip">
      <RouteDrawing route={@route} plan={run.plan} is_small={true}/>
      <div class="ends"><span>{@route.origin}</span><span>{@route.destination}</span></div>
    </div>
    <p class="facts muted">
      {duration(@route.total_minutes())}
      if run.plan is some(stops) { " · {stops.size.with_noun("stop", "stops")}" }
      " · {turnout(run.crew)}"
    </p>
    if nights_and_arrival(run.details, run.plan) is some(timing) {
      <p class="timing muted">{timing}</p>
    }
    <Reminder run={run}/>
  </li>
}

view Reminder(run: Overview) {
  live left = run.my_scores?.count(score => score.is_blank()) else 0

  if run.scoring_refusal is none and @left > 0 {
    <p class="reminder">
      <Icon name={icons.star}/>"{@left.with_noun("stop", "stops")} for you to score"
    </p>
  }
}
