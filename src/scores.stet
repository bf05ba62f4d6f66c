// What a driver does to score a run's stops.
import calls
import server/backend { Tx, User }
import server/private_rows { Private }
import ../share/scoring { Aspect, Score, Stars }
import ./access
import ./state { State }

// What a row of stars is about.
pub data Question { run_id: Text, stop_id: Int, aspect: Aspect }

// To take the stars back, pass none.
export mutation give(user: User, edit db: State, edit tx: Tx, question: Question, stars: Stars?) {
  Question { run_id, stop_id, aspect } = question
  run = access.run_to_score(db, tx, run_id)
  if not run.details.route.stops.any(stop => stop.id == stop_id) {
    fail calls.invalid("That stop is no longer on the route.")
  }

  var ballot = access.own_ballot(db, user, run_id)
  ballot.scores.get_or_insert(stop_id, Score {}).set_stars(aspect, stars)
  db.ballots.put((run_id, tx.user_id), Private(tx.user_id, ballot))
}
