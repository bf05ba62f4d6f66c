// Who may see and do what. Queries and mutations get their rows from these functions, and don't
// test the user themselves.
import calls
import time
import server/backend { Staff, Tx, User }
import server/private_rows
import ../share/route { Stop }
import ../share/scoring { Score, Tally, Totals }
import ./roles { Role }
import ./state { Ballot, Run, State }

pub fn may_manage_runs(user: User) -> Bool { user.role >= Role.dispatcher.rank() }

fn may_see(user: User, run: Run) -> Bool { may_manage_runs(user) or run.driver_ids.has(user.id) }

// The same rule, for claims. It doesn't call `may_see`, or one slip would change both.
pub spec fn is_visible(db: State, user: User, run_id: Str) -> Bool {
  db.runs.row(run_id) is some(run)
    and (user.role >= Role.dispatcher.rank() or run.driver_ids.has(user.id))
}

// A stranger is told the same whether or not the run exists.
fn not_on_the_run() -> calls.CallError {
  calls.not_found("You aren't on that run, or it has been deleted.")
}

pub fn run_to_see(db: State, user: User, id: Str) -> Run {
  claim if succeeds {
    user.role >= Role.dispatcher.rank() or result.driver_ids.has(user.id)
  }

  if db.runs.get(id) is some(run) and may_see(user, run) { return run }
  fail not_on_the_run()
}

// Only a dispatcher or an admin can be `Staff`.
pub fn run_to_manage(db: State, _: Staff, id: Str) -> Run {
  db.runs.get(id) else fail calls.not_found("That run has been deleted.")
}

// The runs that the user may see, by id, of those that leave on `first_day` or later.
pub fn runs_from(db: State, user: User, first_day: time.Date) -> Map<Text, Run> {
  claim every id, run in result {
    is_visible(db, user, id) and identical(db.runs.row(id), some(run))
  }

  only_visible(user, db.runs.all_by(it => it.date).from(first_day).to_map())
}

pub fn runs_before(db: State, user: User, day: time.Date) -> Map<Text, Run> {
  claim every id, run in result {
    is_visible(db, user, id) and identical(db.runs.row(id), some(run))
  }

  only_visible(user, db.runs.all_by(it => it.date).before(day).to_map())
}

fn only_visible(user: User, take runs: Map<Text, Run>) -> Map<Text, Run> {
  claim every _, run in result {
    user.role >= Role.dispatcher.rank() or run.driver_ids.has(user.id)
  }

  claim every id, run in old runs {
    if user.role >= Role.dispatcher.rank() or run.driver_ids.has(user.id) { result.has(id) }
  }

  runs.retain((_, run) => may_see(user, run))
  runs
}

// ## Scores

// Returns why this person can't score the run now, or none if they can. The page is told too, so it
// offers only what the server would allow.
pub fn scoring_refusal(run: Run, user_id: Str, now: Moment) -> Text? {
  if not run.driver_ids.has(user_id) { return "Only the drivers on this run can score it." }
  if run.is_posted() { return "The plan has been posted, so scoring is closed." }
  if run.has_left(now) { return "This run has already left, so scoring is closed." }
  none
}

pub fn run_to_score(db: State, tx: Tx, id: Str) -> Run {
  run = db.runs.get(id) else fail not_on_the_run()
  if not run.driver_ids.has(tx.user_id) { fail not_on_the_run() }
  if scoring_refusal(run, tx.user_id, tx.now) is some(reason) { fail calls.forbidden(reason) }
  run
}

// This is the only way to look inside a ballot (see main.stet), and it's private to this file. So
// other code gets a driver's own ballot, or else just totals.
fn open_ballot(db: State, run_id: Str, driver_id: Str) -> Ballot {
  stored = db.ballots.get((run_id, driver_id)) else return Ballot {}
  stored.read(private_rows.read_as(stored.owner)) else panic("an owner can read their own row")
}

pub fn own_ballot(db: State, user: User, run_id: Str) -> Ballot {
  claim every stop: Stop {
    result.score_for(stop) == saved_score(db, run_id, user.id, stop.id)
  }

  open_ballot(db, run_id, user.id)
}

// The newest runs that the user has scored, by id, leaving out any that they can no longer see.
pub fn recently_scored(db: State, user: User, count: Size) -> Map<Text, Run> {
  newest_first = db.ballots.all_with_key(it => it.driver, user.id).reversed()
  var scored = Map<Text, Run>()
  for (run_id, _) in newest_first.limit(count).keys() {
    if db.runs.get(run_id) is some(run) { scored[run_id] = run }
  }

  only_visible(user, scored)
}

// The stars that a driver has given a stop. Only claims can call this.
pub spec fn saved_score(db: State, run_id: Str, driver_id: Str, stop_id: Int) -> Score {
  stored = db.ballots.row((run_id, driver_id)) else return Score {}
  ballot = stored.read(private_rows.read_as(stored.owner)) else return Score {}
  ballot.scores.get(stop_id) else Score {}
}

pub spec fn stop_points(db: State, run_id: Str, run: Run, stop: Stop) -> Int {
  run.driver_ids.sum(driver_id => saved_score(db, run_id, driver_id, stop.id).worth())
}

pub spec fn totals(db: State, run_id: Str, run: Run, stop: Stop) -> Totals {
  scoring.totals_of(run.driver_ids.map(driver_id => saved_score(db, run_id, driver_id, stop.id)))
}

pub spec fn progress(db: State, run_id: Str, run: Run, driver_id: Str) -> Int {
  run.details.route.stops.count(stop => saved_score(db, run_id, driver_id, stop.id) != Score {})
}

// A tally for each stop, from the drivers who are on the run now.
pub fn tallies(db: State, run_id: Str, run: Run) -> List<Tally> {
  claim result.size == run.details.route.stops.size
  claim every i, stop in run.details.route.stops {
    result[i].points() == stop_points(db, run_id, run, stop)
  }

  claim every i, stop in run.details.route.stops {
    result[i].totals() == totals(db, run_id, run, stop)
  }

  ballots = run.driver_ids.map(driver_id => open_ballot(db, run_id, driver_id))
  run.details.route.stops.map(stop => Tally(ballots.map(ballot => ballot.score_for(stop))))
}

pub fn stops_scored(db: State, run_id: Str, run: Run, driver_id: Str) -> Int {
  claim result == progress(db, run_id, run, driver_id)

  ballot = open_ballot(db, run_id, driver_id)
  run.details.route.stops.count(stop => not ballot.score_for(stop).is_blank())
}
