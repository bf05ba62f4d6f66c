// What a dispatcher does to set up a run.
import calls { Edit, Seen }
import time
import server/backend { Staff, Tx }
import ./access
import ./calendar
import ./state { Run, State }

pub type Details = state.Details

// A run as someone saw it. Their screen may be out of date, so a decision brings this back.
pub data Version { id: Text, revision: Int }

pub fn Version.new(id: Str, run: Run) -> Version { Version { id, revision: run.revision } }

pub spec fn Version.is_latest(self, db: State) -> Bool {
  db.runs.row(@id) is some(run) and run.revision == @revision
}

pub spec fn is_posted(db: State, id: Str) -> Bool { db.runs.row(id)?.stage is some(:posted(_)) }

// What the form for a new run starts from: another run's details, or nothing.
export query to_copy(staff: Staff, db: State, id: Text?) -> Details? {
  access.run_to_manage(db, staff, try id).details
}

export query to_edit(staff: Staff, db: State, id: Text) -> Details {
  access.run_to_manage(db, staff, id).details
}

// Returns the new run's id.
export mutation create(_: Staff, edit db: State, edit tx: Tx, details: Details) -> Text {
  check_not_past(details.date, tx.now)
  id = tx.new_id()
  db.runs.insert(id, Run { details })
  id
}

export mutation update(
  staff: Staff,
  edit db: State,
  edit tx: Tx,
  id: Text,
  change: Edit<Details>,
) -> Details {
  var run = access.run_to_manage(db, staff, id)
  check_not_posted(run)
  details = change.over(run.details)
  if details.date != run.details.date { check_not_past(details.date, tx.now) }

  run.details = details
  run.revision += 1
  db.runs.put(id, run)
  details
}

export mutation delete(staff: Staff, edit db: State, seen: Seen<Version>) {
  claim succeeds == (seen.value.is_latest(old db) and not is_posted(old db, seen.value.id))

  id = seen.value.id
  run = access.run_to_manage(db, staff, id)
  check_not_posted(run)
  seen.check_unchanged(Version(id, run))

  db.runs.remove(id)
  for key in db.ballots.all().under(id).keys() { db.ballots.remove(key) }
}

fn check_not_posted(run: Run) {
  if run.is_posted() {
    fail calls.invalid("This run's plan is posted. Withdraw the plan first.")
  }
}

fn check_not_past(date: time.Date, now: Moment) {
  if date < calendar.today(now) {
    fail calls.invalid("That day has already passed.", field: "date")
  }
}
