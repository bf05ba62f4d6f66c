// Posting a plan for the convoy, and withdrawing it.
import calls { Seen }
import server/backend { Staff, Tx }
import ../share/planner
import ../share/route { Place }
import ../share/scoring { Tally }
import ./access
import ./account
import ./runs { Version }
import ./state { Posting, Run, State }

pub type Note = state.Note
pub type Notice = state.Notice
pub type Stage = state.Stage

spec fn tallied_points(tallies: [Tally], stops: [Place]) -> Int {
  stops.sum(place => tallies.get(place - 1)?.points() else 0)
}

// The posted plan if there is one, and otherwise the best by these tallies, or none if none fits.
pub fn plan_for(run: Run, tallies: [Tally]) -> List<Place>? {
  claim if not run.is_posted() and result is some(stops) { run.details.route.allows(stops) }
  claim if run.stage is :posted(posted) { result == some(posted.stops) }
  claim every other: List<Place> {
    if not run.is_posted() and run.details.route.allows(other) {
      result is some(best) and tallied_points(tallies, best) >= tallied_points(tallies, other)
    }
  }

  if run.stage is :posted(posting) { return posting.stops }
  planner.best_plan(run.details.route, tallies.map(tally => tally.points()))
}

// The plan that a dispatcher was looking at. Its points are left out, so that a score that doesn't
// change the stops doesn't get in the way of posting them.
pub data Proposal { run: Version, stops: List<Place> }

export mutation post(staff: Staff, edit db: State, edit tx: Tx, seen: Seen<Proposal>, note: Note) {
  // It posts the stops that the dispatcher saw, and only if they're the best by today's scores.
  claim if succeeds {
    (old db).runs.row(seen.value.run.id) is some(before)
      and is_best(old db, seen.value.run.id, before, some(seen.value.stops))
      and db.runs.row(seen.value.run.id)?.stage is some(:posted(saved))
      and saved.stops == seen.value.stops
  }

  // It's refused from a screen that's out of date, and accepted from one that isn't.
  claim if succeeds { seen.value.run.is_latest(old db) }
  claim if seen.value.run.is_latest(old db)
      and suggestion(old db, seen.value.run.id) returns some(suggested)
      and suggested == seen.value.stops {
    succeeds
  }

  id = seen.value.run.id
  var run = access.run_to_manage(db, staff, id)
  if run.stage is :posted(posting) {
    fail calls.invalid("{posting.notice.dispatcher} has already posted a plan.")
  }

  stops = plan_for(run, access.tallies(db, id, run))
    else fail calls.invalid("No plan fits this run, so there's nothing to post.")
  seen.check_unchanged(
    Proposal { run: Version(id, run), stops },
    message: "The plan has changed since you saw it. Look it over, and then post it.",
  )

  run.stage = :posted(Posting { stops, notice: signed(db, tx, note) })
  run.revision += 1
  db.runs.put(id, run)
}

export mutation withdraw(
  staff: Staff,
  edit db: State,
  edit tx: Tx,
  seen: Seen<Version>,
  note: Note,
) {
  claim succeeds == (seen.value.is_latest(old db) and runs.is_posted(old db, seen.value.id))
  claim if succeeds { db.runs.row(seen.value.id)?.stage is some(:withdrawn(_)) }

  id = seen.value.id
  var run = access.run_to_manage(db, staff, id)
  if not run.is_posted() { fail calls.invalid("There's no posted plan to withdraw.") }
  seen.check_unchanged(Version(id, run), message: "Another plan has been posted since you looked.")

  run.stage = :withdrawn(signed(db, tx, note))
  run.revision += 1
  db.runs.put(id, run)
}

fn signed(db: State, tx: Tx, note: Note) -> Notice {
  Notice { dispatcher: account.name_of(db, tx.user_id), at: tx.now, note }
}

// ## The right plan
// Only claims use these. Their points come from the saved stars, and not from the tallies.

// The points that the drivers who are on the run now have given these stops.
spec fn plan_points(db: State, id: Str, run: Run, stops: [Place]) -> Int {
  stops.sum(place => match run.details.route.stops.get(place - 1) {
    some(stop) => access.stop_points(db, id, run, stop)
    none => 0
  })
}

// The plan fits, and no other that fits has more points. It's none only if none fits.
spec fn is_best(db: State, id: Str, run: Run, plan: List<Place>?) -> Bool {
  route = run.details.route
  best = plan else return every other: List<Place> { not route.allows(other) }
  route.allows(best) and every other: List<Place> {
    if route.allows(other) {
      plan_points(db, id, run, best) >= plan_points(db, id, run, other)
    }
  }
}

pub spec fn is_plan_to_show(db: State, id: Str, run: Run, plan: List<Place>?) -> Bool {
  if run.stage is :posted(posting) {
    plan == some(posting.stops)
  } else {
    is_best(db, id, run, plan)
  }
}

// The stops that an up-to-date screen offers to post.
pub fn suggestion(db: State, id: Str) -> List<Place>? {
  run = try db.runs.get(id)
  if run.is_posted() { none } else { plan_for(run, access.tallies(db, id, run)) }
}
