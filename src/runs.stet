// What a dispatcher does to set up a run.
import calls
import time
import server/backend { Staff, Tx }
import ./calendar
import ./state { Run, State }

pub type Details = state.Details

// A run as someone saw it. Their screen may be out of date, so a decision brings this back.
pub data Version { id: Text, revision: Int }

pub fn Version.new(id: Str, run: Run) -> Version { Version { id, revision: run.revision } }

// Returns the new run's id.
export mutation create(_: Staff, edit db: State, edit tx: Tx, details: Details) -> Text {
  check_not_past(details.date, tx.now)
  id = tx.new_id()
  db.runs.insert(id, Run { details })
  id
}

fn check_not_past(date: time.Date, now: Moment) {
  if date < calendar.today(now) {
    fail calls.invalid("That day has already passed.", field: "date")
  }
}
