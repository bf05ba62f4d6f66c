// What a driver does to score a run's stops.
import calls
import unicode
import server/backend { Tx, User }
import server/private_rows { Private }
import ../share/route { Stop }
import ../share/scoring { Aspect, Score, Stars }
import ./access
import ./state { Run, State }

// What a row of stars is about.
pub data Question { run_id: Text, stop_id: Int, aspect: Aspect }

spec fn may_score(db: State, run_id: Str, driver_id: Str, now: Moment) -> Bool {
  db.runs.row(run_id) is some(run)
    and run.driver_ids.has(driver_id)
    and run.stage is not :posted(_)
    and not run.has_left(now)
}

spec fn Question.is_on_the_route(self, db: State) -> Bool {
  db.runs.row(@run_id) is some(run) and any stop in run.details.route.stops { stop.id == @stop_id }
}

spec fn Question.answer(self, db: State, driver_id: Str) -> Stars? {
  score = access.saved_score(db, @run_id, driver_id, @stop_id)
  match @aspect {
    :food => score.food
    :showers => score.showers
    :shade => score.shade
  }
}

// To take the stars back, pass none.
export mutation give(user: User, edit db: State, edit tx: Tx, question: Question, stars: Stars?) {
  claim succeeds
    == (may_score(old db, question.run_id, tx.user_id, tx.now) and question.is_on_the_route(old db))

  // It saves those stars, and changes no others. The server gives `user` and `tx` the same id.
  claim if succeeds and user.id == tx.user_id {
    every asked: Question {
      every driver_id: Text {
        asked.answer(db, driver_id)
          == if asked == question and driver_id == user.id {
            stars
          } else {
            asked.answer(old db, driver_id)
          }
      }
    }
  }

  Question { run_id, stop_id, aspect } = question
  run = access.run_to_score(db, tx, run_id)
  if not run.details.route.stops.any(stop => stop.id == stop_id) {
    fail calls.invalid("That stop is no longer on the route.")
  }

  var ballot = access.own_ballot(db, user, run_id)
  ballot.scores.get_or_insert(stop_id, Score {}).set_stars(aspect, stars)
  spec given = ballot.scores
  db.ballots.put((run_id, tx.user_id), Private(tx.user_id, ballot))
  prove every other: Int {
    access.saved_score(db, run_id, tx.user_id, other) == (given.get(other) else Score {})
  }
}

// ## Scores from other runs
// Drivers pass the same roadhouses week after week, so they can bring their scores along.

// This keeps the search short for someone who has been driving for years.
const runs_remembered = 50

// Whether the driver has scored any of these stops on another run, whatever they've given on this
// one.
export query has_earlier_scores(user: User, db: State, id: Text) -> Bool {
  claim succeeds == access.is_visible(db, user, id)

  not latest_scores(db, user, id, access.run_to_see(db, user, id).details.route.stops).is_empty()
}

// How many stops `reuse` would fill in.
export query reusable(user: User, db: State, id: Text) -> Int {
  claim succeeds == access.is_visible(db, user, id)

  scores_to_reuse(db, user, id, access.run_to_see(db, user, id)).size
}

export mutation reuse(user: User, edit db: State, edit tx: Tx, id: Text) {
  // It never replaces a score that the driver has given.
  claim if succeeds and user.id == tx.user_id {
    every stop_id: Int {
      access.saved_score(old db, id, user.id, stop_id) == Score {}
        or access.saved_score(db, id, user.id, stop_id)
          == access.saved_score(old db, id, user.id, stop_id)
    }
  }

  run = access.run_to_score(db, tx, id)
  var ballot = access.own_ballot(db, user, id)
  spec before = ballot.scores
  for stop_id, score in scores_to_reuse(db, user, id, run) {
    invariant every other, given in before {
      given == Score {} or ballot.scores.get(other) == given
    }

    ballot.scores[stop_id] = score
  }

  db.ballots.put((id, tx.user_id), Private(tx.user_id, ballot))
}

// By stop id, for the stops that the driver has left blank on this run.
fn scores_to_reuse(db: State, user: User, id: Str, run: Run) -> Map<Int, Score> {
  claim every stop_id, _ in result { access.saved_score(db, id, user.id, stop_id) == Score {} }

  (ballot, stops) = (access.own_ballot(db, user, id), run.details.route.stops)
  remembered = latest_scores(db, user, id, stops)
  var found = Map<Int, Score>()
  for stop in stops {
    score = remembered.get(stop.id) else continue
    if ballot.score_for(stop).is_blank() { found[stop.id] = score }
  }

  found
}

// By the id of each of these stops, from the newest other run on which the driver scored it.
fn latest_scores(db: State, user: User, this_run_id: Str, stops: [Stop]) -> Map<Int, Score> {
  var latest = Map<Int, Score>()
  for id, run in access.recently_scored(db, user, runs_remembered) {
    if id == this_run_id { continue }
    ballot = access.own_ballot(db, user, id)
    for stop_id, same_place in same_places(stops, run.details.route.stops) {
      score = ballot.score_for(same_place)
      if not score.is_blank() and not latest.has(stop_id) { latest[stop_id] = score }
    }
  }

  latest
}

// By the id of each stop, the one of `others` that's the same place. A name isn't enough if either
// route has it twice, as with "Rest area". Then the ids have to match too, as they do when a route
// is run again.
fn same_places(stops: [Stop], others: [Stop]) -> Map<Int, Stop> {
  others_by_name = by_name(others)
  var matched = Map<Int, Stop>()
  for name, namesakes in by_name(stops) {
    candidates = others_by_name.get(name) else continue
    is_name_enough = namesakes.size == 1 and candidates.size == 1
    for stop in namesakes {
      matched[stop.id] =
        candidates.first_where(other => is_name_enough or other.id == stop.id) else continue
    }
  }

  matched
}

fn by_name(stops: [Stop]) -> Map<Text, List<Stop>> {
  var named = Map<Text, List<Stop>>()
  for stop in stops {
    named.get_or_insert(unicode.name_key(stop.name), []).push(stop)
  }

  named
}
