// Where a driver gives each stop its stars. Each press is saved by itself.
import icons { Icon }
import ../../share/route { Place }
import ../../share/scoring { Aspect, Stars }
import ../../src/overviews { Overview }
import ../../src/scores { Question }
import ./labels { AspectIcon, MustStopBadge, PlanBadge }
import ./steady_stars { SteadyRow }
import ./wording { duration }

// The children go just above the first stop.
pub view Scorecard(run: Overview, children: view()) {
  my_scores = run.my_scores else return

  if run.scoring_refusal is some(reason) {
    <p class="alert">{reason}</p>
  } else {
    <p class="muted">
      "More than three stars is a vote to pull in, and fewer is a vote to keep driving. "
      "Skip any that you don't know, or press a star again to take it back."
    </p>
    <p class="muted">
      "Your stars aren't shown with your name, but dispatchers and other drivers may be able to work them out from the totals."
    </p>
  }
  children()
  if my_scores.is_empty() { <p class="empty">"This route has no stops to score."</p> }
  <ol class="scorecard">
    for i, stop in run.details.route.stops {
      <li>
        <StopHeading run={run} place={i + 1}/>
        for aspect in Aspect.all {
          <StarPicker
            question={Question { run_id: run.id, stop_id: stop.id, aspect }}
            subject="{aspect.name} at {stop.name}"
            saved={my_scores[i].stars(aspect)}
            is_closed={run.scoring_refusal is not none}
          />
        }
      </li>
    }
  </ol>
}

view StopHeading(run: Overview, place: Place) {
  live route = run.details.route

  <div>
    <h3>{@route.name_of(place)}</h3>
    <SteadyRow>
      <small class="muted">"{duration(@route.minutes_between(0, place))} from the start"</small>
      if (run.plan else []).find(place) is some(index) { <PlanBadge number={index + 1}/> }
    </SteadyRow>
    if @route.must_stop_at(place) { <MustStopBadge/> }
    if @route.can_sleep_at(place) {
      <small class="bed"><Icon name={icons.bed}/>"Can sleep here"</small>
    }
  </div>
}

view StarPicker(question: Question, subject: Str, saved: Stars?, is_closed: Bool) {
  // A press shows at once. If it can't be saved, the stars go back and the driver is told.
  live stars = if Server.scores.give.pending_for(question) is some(call) {
    call.stars
  } else {
    saved
  }

  fn press(count: Stars) {
    Server.scores.give(question, if @stars == count { none } else { count })
  }

  <div class="picker" role="group" aria-label={subject}>
    <span class="aspect"><AspectIcon aspect={question.aspect}/>{question.aspect.label}</span>
    <div class="stars">
      for count in 1..=5 {
        <button
          class="plain"
          class.lit={count <= (@stars else 0)}
          aria-label="{count.with_noun("star", "stars")} for {subject}"
          aria-pressed={@stars == count}
          disabled={is_closed}
          on.click={press(count)}
        >
          <Icon name={icons.star}/>
        </button>
      }
    </div>
  </div>
}
