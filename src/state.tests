// These tests break each rule in `State.rules` on purpose. The mutations never do, so nothing else
// would notice if a rule were weakened or removed.
import ./fixtures { fuel_run, glendambo, pimba, stopping_at, timed }

// Ann and Bo are the drivers of the run "fuel".
fn open_state() -> State {
  var sample = State {}
  sample.runs.insert("fuel", Run { details: fuel_run(), driver_ids: ["ann", "bo"] })
  sample
}

// Returns whether the rules let this user make the edit. Dee is a dispatcher, and the rest drive.
fn is_allowed(user_id: Str, before: State, make_edit: fn(edit State)) -> Bool {
  role: Role = if user_id == "dee" { :dispatcher } else { :driver }
  var after = copy before, tx = saved_state.fake_tx(user_id, Moment.epoch(), role.rank())
  make_edit(edit after)
  saved_state.run_rules(before, after, edit tx)
  tx.broken_rule is none
}

// This raises the revision, as a mutation would, so that only the edit can break a rule.
fn may_edit_run(user_id: Str, before: State, make_edit: fn(edit Run), raise_by: Int = 1) -> Bool {
  is_allowed(user_id, before, db => {
    _ = db.runs.update("fuel", run => {
      make_edit(edit run)
      run.revision += raise_by
    })
  })
}

test "only a dispatcher can set someone else's name" {
  user_id = each("ann", "bo", "dee")
  expect is_allowed(user_id, open_state(), db => db.names.put("ann", "Ann")) == (user_id != "bo")
}

test "only a dispatcher can change a run" {
  user_id = each("ann", "dee", "")
  (before, is_dispatcher) = (open_state(), user_id == "dee")
  expect is_allowed(user_id, before, db => db.runs.put("new", Run { details: fuel_run() }))
    == is_dispatcher
  expect is_allowed(user_id, before, db => db.runs.remove("fuel")) == is_dispatcher
  expect may_edit_run(user_id, before, run => { run.driver_ids = ["cy"] }) == is_dispatcher
}

fn cast_ballot(edit db: State, driver_id: Str, run_id: Str = "fuel") {
  db.ballots.put((run_id, driver_id), Private(driver_id, Ballot {}))
}

test "only a run's drivers can score it" {
  user_id = each("ann", "cy", "dee")
  expect is_allowed(user_id, open_state(), db => cast_ballot(edit db, user_id))
    == (user_id == "ann")
  expect not is_allowed(user_id, open_state(), db => cast_ballot(edit db, user_id, "no-such-run"))
}

test "nobody can give or remove someone else's scores" {
  user_id = each("bo", "dee")
  var before = open_state()
  expect not is_allowed(user_id, before, db => cast_ballot(edit db, "ann"))
  cast_ballot(edit before, "ann")
  expect not is_allowed(user_id, before, db => db.ballots.remove(("fuel", "ann")))
}

test "a run that has left can't be scored" {
  var before = State {}
  before.runs.insert("fuel", Run { details: fuel_run(date: "1969-12-31"), driver_ids: ["ann"] })
  expect not is_allowed("ann", before, db => cast_ballot(edit db, "ann"))
}

const notice = Notice { dispatcher: "Dee", at: Moment.epoch(), note: "" }

fn posted_state() -> State {
  var sample = open_state()
  _ = sample.runs.update("fuel", run => { run.stage = :posted(Posting { stops: [2, 4], notice }) })
  sample
}

test "a posted plan stays fixed until it's withdrawn" {
  before = posted_state()
  expect not may_edit_run("dee", before, run => {
    run.stage = :posted(Posting { stops: [1, 3], notice })
  })

  expect not may_edit_run("dee", before, run => { run.stage = :open })
  expect not may_edit_run("dee", before, run => { run.details.route.origin = "Adelaide" })
  expect not is_allowed("dee", before, db => db.runs.remove("fuel"))
  expect not is_allowed("ann", before, db => cast_ballot(edit db, "ann"))
  expect may_edit_run("dee", before, run => { run.driver_ids = ["cy"] })
  expect may_edit_run("dee", before, run => { run.stage = :withdrawn(notice) })
}

test "a posted plan keeps its run's limits" {
  stops: List<Place> = each([2, 4], [3], [1, 2, 3, 4])
  expect may_edit_run("dee", open_state(), run => {
    run.stage = :posted(Posting { stops, notice })
  }) == (stops == [2, 4])
}

test "a posted plan keeps its run's daily limit and most nights" {
  (longest_day, most_nights, fits) = each((340, 1, true), (339, 1, false), (340, 0, false))
  expect may_edit_run("dee", open_state(), run => {
    run.details.route = timed(longest_day, most_nights, [glendambo])
    run.stage = :posted(Posting { stops: [2, 4], notice })
  }) == fits
}

test "a posted plan pulls in at every must stop, and none is added while it's posted" {
  stops: List<Place> = each([1, 3], [2, 4])
  expect may_edit_run("dee", open_state(), run => {
    run.details.route = stopping_at([pimba])
    run.stage = :posted(Posting { stops, notice })
  }) == (stops == [1, 3])

  expect not may_edit_run("dee", posted_state(), run => {
    run.details.route.stops[1].must_stop = true
  })
}

test "a run's revision never goes down, and goes up when its details or stage change" {
  (before, step) = (open_state(), each(-1, 0, 1))
  expect may_edit_run("dee", before, run => { run.driver_ids = [] }, raise_by: step) == (step >= 0)
  expect may_edit_run("dee", before, run => {
    run.details.route.stops[2].minutes += 1
  }, raise_by: step) == (step > 0)

  expect may_edit_run("dee", posted_state(), run => {
    run.stage = :withdrawn(notice)
  }, raise_by: step) == (step > 0)
}

test "no driver is on a run twice" {
  driver_id = each("ann", "cy")
  expect may_edit_run("dee", open_state(), run => run.driver_ids.push(driver_id))
    == (driver_id == "cy")
}
