// What the page is told about runs.
import fields
import time
import server/backend { Now, User }
import ../share/route { Place }
import ../share/scoring { Score, Tally }
import ./access
import ./account
import ./calendar
import ./plans
import ./runs { Version }
import ./state { Details, Run, Stage, State }

pub data CrewMember { key id: Text, name: Text, stops_scored: Int }

// A run, as one person sees it.
pub data Overview {
  key id: Text,
  version: Version,
  details: Details,
  stage: Stage,
  has_left: Bool,
  crew: List<CrewMember>,
  tallies: List<Tally>,     // one for each stop
  plan: List<Place>?,       // none if no plan fits
  my_scores: List<Score>?,  // one for each stop, if they're a driver on this run
  scoring_refusal: Text?,
  may_manage: Bool,
}

// It shows a saved run and its totals, with its posted plan if it has one, and otherwise the best.
spec fn Overview.is_true_to(self, db: State) -> Bool {
  db.runs.row(@id) is some(run)
    and @details == run.details
    and @stage == run.stage
    and @version.id == @id
    and @version.revision == run.revision
    and plans.is_plan_to_show(db, @id, run, @plan)
    and @tallies.size == run.details.route.stops.size
    and every i, stop in run.details.route.stops {
      @tallies[i].totals() == access.totals(db, @id, run, stop)
    }
}

export query one(user: User, db: State, now: Now, id: Text) -> Overview {
  claim succeeds == access.is_visible(db, user, id)
  claim if succeeds { result.id == id and result.is_true_to(db) }

  // Where several plans are as good, it shows the one that `plans.post` accepts.
  claim if succeeds
      and result.stage is not :posted(_)
      and plans.suggestion(db, id) returns offered {
    result.plan == offered
  }

  overview(db, user, now, id, access.run_to_see(db, user, id))
}

// The runs that are yet to leave, and those that left in the past week, which may still be on the
// road. The earliest comes first.
export query current(user: User, db: State, now: Now) -> List<Overview> {
  claim succeeds and every shown in result { shown.is_true_to(db) }
  claim succeeds and every shown in result { access.is_visible(db, user, shown.id) }
  claim succeeds and every shown in result { identical(shown, one(user, db, now, shown.id)) }

  access.runs_from(db, user, calendar.today(now - 168h))
    .into_list()
    .sorted_by(((_, run)) => (run.details.date, run.details.leaves_at))
    .map(((id, run)) => overview(db, user, now, id, run))
}

fn overview(db: State, user: User, now: Moment, id: Str, run: Run) -> Overview {
  claim result.id == id
  claim if identical(db.runs.row(id), some(run)) { result.is_true_to(db) }

  tallies = access.tallies(db, id, run)
  Overview {
    id,
    version: Version(id, run),
    details: run.details,
    stage: run.stage,
    has_left: run.has_left(now),
    crew: crew_of(db, id, run),
    tallies,
    plan: plans.plan_for(run, tallies),
    my_scores: own_scores(db, user, id, run),
    scoring_refusal: access.scoring_refusal(run, user.id, now),
    may_manage: access.may_manage_runs(user),
  }
}

fn crew_of(db: State, id: Str, run: Run) -> List<CrewMember> {
  run.driver_ids.map(driver_id => CrewMember {
    id: driver_id,
    name: account.name_of(db, driver_id),
    stops_scored: access.stops_scored(db, id, run, driver_id),
  })
}

fn own_scores(db: State, user: User, id: Str, run: Run) -> List<Score>? {
  if not run.driver_ids.has(user.id) { return none }
  ballot = access.own_ballot(db, user, id)
  run.details.route.stops.map(stop => ballot.score_for(stop))
}

// ## History

pub data PastRun {
  id: Text,
  title: Text,
  date: time.Date,
  origin: Text,
  destination: Text,
  stops: Text,
  minutes: Int,
}

pub PastRun is fields.Fields

export query history(user: User, db: State, now: Now) -> List<PastRun> {
  claim succeeds and every shown in result { access.is_visible(db, user, shown.id) }

  access.runs_before(db, user, calendar.today(now)).map((id, run) => PastRun {
    id,
    title: run.details.title,
    date: run.details.date,
    origin: run.details.route.origin,
    destination: run.details.route.destination,
    stops: posted_stops(run),
    minutes: run.details.route.total_minutes(),
  })
}

fn posted_stops(run: Run) -> Text {
  :posted(posting) = run.stage else return "Not posted"
  if posting.stops.is_empty() { return "Straight through" }
  posting.stops.map(place => run.details.route.name_of(place)).join(" · ")
}
