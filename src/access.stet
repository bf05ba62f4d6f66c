// Who may see and do what. Queries and mutations get their rows from these functions, and don't
// test the user themselves.
import calls
import time
import server/backend { Staff, User }
import ./roles { Role }
import ./state { Run, State }

pub fn may_manage_runs(user: User) -> Bool { user.role >= Role.dispatcher.rank() }

fn may_see(user: User, run: Run) -> Bool { may_manage_runs(user) or run.driver_ids.has(user.id) }

// A stranger is told the same whether or not the run exists.
pub fn run_to_see(db: State, user: User, id: Str) -> Run {
  claim if succeeds {
    user.role >= Role.dispatcher.rank() or result.driver_ids.has(user.id)
  }

  if db.runs.get(id) is some(run) and may_see(user, run) { return run }
  fail calls.not_found("You aren't on that run, or it has been deleted.")
}

// Only a dispatcher or an admin can be `Staff`.
pub fn run_to_manage(db: State, _: Staff, id: Str) -> Run {
  db.runs.get(id) else fail calls.not_found("That run has been deleted.")
}

// The runs that the user may see, by id, from those that leave on `first_day` onward.
pub fn runs_from(db: State, user: User, first_day: time.Date) -> Map<Text, Run> {
  var visible = Map<Text, Run>()
  for row in db.runs.all_by(it => it.date).from(first_day) {
    run = row.value()
    if may_see(user, run) { visible[row.key()] = run }
  }

  visible
}
