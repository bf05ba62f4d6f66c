// What the server saves, and the rules that it follows. Rows are held in memory, and each change is
// synced to a log on disk before the reply is sent.
import time
import server/members
import server/private_rows { Private }
import server/saved_state
import server/store
import ../share/route { Place, Route, Stop }
import ../share/scoring { Score }
import ./calendar
import ./roles { Role }

// A form shows the message that follows each `where`.
pub type UserName = Text
  where not it.is_blank() and it.char_count() <= 100, "Enter a name of up to 100 characters."

pub type Title = Text
  where not it.is_blank() and it.char_count() <= 80, "Enter a name of up to 80 characters."

pub type Note = Text where it.char_count() <= 500, "Keep the note to 500 characters."

// What a dispatcher writes about a run. The date and the time are local to where it starts.
pub data Details { title: Title, date: time.Date, leaves_at: time.TimeOfDay, route: Route }

// Tells the convoy who posted or withdrew a plan. `dispatcher` is their name.
pub data Notice { dispatcher: Text, at: Moment, note: Note }

pub data Posting { stops: List<Place>, notice: Notice }

// A withdrawn run is open again, and tells its drivers not to follow the plan that it had.
pub type Stage = open | posted(Posting) | withdrawn(Notice)

pub data Run {
  details: Details,
  driver_ids: List<Text> = [],
  stage: Stage = :open,
  revision: Int = 1,  // This goes up whenever the details or the stage change.
}

pub fn Run.is_posted(self) -> Bool { @stage is :posted(_) }

fn Run.breaks_a_limit(self) -> Bool {
  @stage is :posted(posting) and not @details.route.allows(posting.stops)
}

fn Run.lists_each_driver_once(self) -> Bool {
  @driver_ids.all(id => @driver_ids.count(other => other == id) <= 1)
}

pub fn Run.take_off(edit self, driver_id: Str) {
  claim identical(self, Run { ..old self, driver_ids: @driver_ids })
  claim if (old self).lists_each_driver_once() { @lists_each_driver_once() }

  spec before = @driver_ids
  @driver_ids.retain(other => other != driver_id)
  prove every id in @driver_ids {
    before.has(id) and @driver_ids.count(other => other == id) <= before.count(other => other == id)
  }
}

pub fn Run.has_left(self, now: Moment) -> Bool { @details.date < calendar.today(now) }

pub data RunIndexes { date: store.Index<time.Date> }

pub RunIndexes is store.Indexes<Text, Run> {
  fn add_keys(edit self, _id: Text, run: Run) { @date.add(run.details.date) }
}

// One driver's scores for one run, by stop id.
pub data Ballot { scores: Map<Int, Score> = Map() }

pub fn Ballot.score_for(self, stop: Stop) -> Score { @scores.get(stop.id) else Score {} }

pub data BallotIndexes { driver: store.Index<Text> }

pub BallotIndexes is store.Indexes<(Text, Text), Private<Ballot>> {
  fn add_keys(edit self, key: (Text, Text), _ballot: Private<Ballot>) { @driver.add(key.1) }
}

pub type State {
  // By user id. Show these to others, and not email addresses.
  pub names: store.Table<Text, UserName> = store.Table(),
  pub runs: store.Table<Text, Run, store.InMemory, RunIndexes> = store.Table(),  // by id

  // By run id, and then by driver id.
  pub ballots: store.Table<(Text, Text), Private<Ballot>, store.InMemory, BallotIndexes> =
    store.Table(),
}

pub State is store.Tables

pub const database = saved_state.Database<State>.new()

// Users sign in with an email address that they've shown is theirs. Their session is in a cookie.
pub const store_options: saved_state.Options = saved_state.Options {
  members: members.Options {
    token_transport: :cookie,
    names: :confirmed_emails,
    // So that an admin who leaves can be removed by another. Any admin can then demote or disable
    // the rest.
    top_role: Role.admin.rank(),
  },
}

pub State is saved_state.Stored {
  keeps_members = true
  keeps_jobs = true
  staff_role = Role.dispatcher.rank()  // The lowest rank for an export that takes `Staff`.

  // This runs after every change, whichever mutation, job or sign-up made it. If a rule is broken,
  // nothing is saved. Those that say `proved require` are proved too.
  fn rules(before: State, after: State, edit tx: saved_state.Tx) {
    State { names, runs, ballots } = after
    is_dispatcher = tx.role >= Role.dispatcher.rank()

    only_own_name = names.all_changes(before.names, (user_id, _, _) => user_id == tx.user_id)
    tx.guard_rule("only a dispatcher can set someone else's name", only_own_name or is_dispatcher)

    only_dispatchers = runs.all_changes(before.runs, (_, _, _) => is_dispatcher)
    kept_only_dispatchers = tx.keeps_rule("only a dispatcher can change a run", only_dispatchers)
    proved require kept_only_dispatchers

    stays_fixed = runs.all_changes(before.runs, (_, old_run, new_run) => {
      posted = old_run else return true
      if not posted.is_posted() { return true }
      new_run is some(run)
        and run.details == posted.details
        and (run.stage == posted.stage or run.stage is :withdrawn(_))
    })

    kept_stays_fixed = tx.keeps_rule("a posted plan stays fixed until it's withdrawn", stays_fixed)
    proved require kept_stays_fixed

    // Posting, withdrawing and deleting go by the revision to tell that a screen is out of date.
    is_revised = runs.all_changes(before.runs, (_, old_run, new_run) => {
      (some(was), some(run)) = (old_run, new_run) else return true
      run.revision > was.revision
        or (run.revision == was.revision and run.details == was.details and run.stage == was.stage)
    })

    kept_is_revised = tx.keeps_rule(
      "a run's revision never goes down, and goes up when its details or stage change",
      is_revised,
    )
    proved require kept_is_revised

    only_assigned = ballots.all_changes(before.ballots, (key, _, ballot) => {
      (run_id, driver_id) = key
      run = runs.get(run_id) else return ballot is none  // A deleted run's ballots go with it.
      driver_id == tx.user_id
        and run.driver_ids.has(driver_id)
        and not run.is_posted()
        and not run.has_left(tx.now)
    })

    kept_only_assigned = tx.keeps_rule(
      "only a run's drivers score it, each for themselves, while it's open",
      only_assigned,
    )
    proved require kept_only_assigned
  }

  // This is proved too, and a release tests it on the rows that it starts with.
  fn invariants(before: State, after: State, edit checks: saved_state.Checks) {
    plans_fit =
      after.runs.all_new_values(before.runs, run => run.breaks_a_limit(), breaks => not breaks)
    kept_plans_fit = checks.keeps_rule("a posted plan keeps its run's limits", plans_fit)
    proved require kept_plans_fit

    // Otherwise their stars would count twice.
    listed_once = after.runs.all_changes(before.runs, (_, old_run, new_run) => {
      new_run?.lists_each_driver_once() != false or old_run?.lists_each_driver_once() == false
    })

    kept_listed_once = checks.keeps_rule("no driver is on a run twice", listed_once)
    proved require kept_listed_once
  }
}
