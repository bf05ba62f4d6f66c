// What the page is told about runs.
import server/backend { Now, User }
import ./access
import ./account
import ./calendar
import ./state { Details, Run, State }

pub data CrewMember { key id: Text, name: Text }

// A run, as one person sees it.
pub data Overview {
  key id: Text,
  details: Details,
  has_left: Bool,
  crew: List<CrewMember>,
  may_manage: Bool,
}

export query one(user: User, db: State, now: Now, id: Text) -> Overview {
  overview(db, user, now, id, access.run_to_see(db, user, id))
}

// The runs that are yet to leave, and those that left in the past week, which may still be on the
// road. The earliest comes first.
export query current(user: User, db: State, now: Now) -> List<Overview> {
  access.runs_from(db, user, calendar.today(now - 168h))
    .map((id, run) => overview(db, user, now, id, run))
    .sorted_by(run => (run.details.date, run.details.leaves_at))
}

fn overview(db: State, user: User, now: Moment, id: Str, run: Run) -> Overview {
  Overview {
    id,
    details: run.details,
    has_left: run.has_left(now),
    crew: run.driver_ids.map(driver_id => CrewMember {
      id: driver_id,
      name: account.name_of(db, driver_id),
    }),
    may_manage: access.may_manage_runs(user),
  }
}
