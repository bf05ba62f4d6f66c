// Proves that what's hidden from a user makes no difference to the replies that they get, refusals
// included. Each proof makes a query on two versions of the data. Nothing calls this code.
import server/backend { Now, User }
import ./access { is_visible }
import ./overviews { Overview }
import ./scores
import ./state { Run, State }

type Outcome<T, E> = replied(T) | refused(E)

fn outcome<T, E>(query: fn() -> T fails E) -> Outcome<T, E> {
  :replied(query() catch refusal { return :refused(refusal) })
}

// A stranger is told the same whatever a run holds, and whether or not it exists.
pub fn a_stranger_learns_nothing(
  a: State,
  b: State,
  user: User,
  now: Now,
  id: Text,
) -> ProofOnly<Bool> fails nothing {
  claim result

  from_a = (
    outcome(() => overviews.one(user, a, now, id)),
    outcome(() => scores.reusable(user, a, id)),
    outcome(() => scores.has_earlier_scores(user, a, id)),
  )
  from_b = (
    outcome(() => overviews.one(user, b, now, id)),
    outcome(() => scores.reusable(user, b, id)),
    outcome(() => scores.has_earlier_scores(user, b, id)),
  )
  proof_only(is_visible(a, user, id) or is_visible(b, user, id) or identical(from_a, from_b))
}

// ## Stars

// The two have the same names, and agree on this run and the user's own ballot for it. Other
// people's ballots may differ, so long as any totals that the user may see are the same.
spec fn look_alike(a: State, b: State, user: User, id: Str) -> Bool {
  identical(a.names, b.names)
    and identical(a.runs.row(id), b.runs.row(id))
    and identical(a.ballots.row((id, user.id)), b.ballots.row((id, user.id)))
    and if is_visible(a, user, id) and a.runs.row(id) is some(run) {
      have_same_totals(a, b, id, run)
    }
}

spec fn all_look_alike(a: State, b: State, user: User) -> Bool {
  identical(a.runs, b.runs) and every id: Text { look_alike(a, b, user, id) }
}

// All that others may know of a run's ballots: each stop's totals, and each driver's progress.
spec fn have_same_totals(a: State, b: State, id: Str, run: Run) -> Bool {
  (every stop in run.details.route.stops {
    access.totals(a, id, run, stop) == access.totals(b, id, run, stop)
  })
    and every driver_id in run.driver_ids {
      access.progress(a, id, run, driver_id) == access.progress(b, id, run, driver_id)
    }
}

// `one` only refuses a stranger, and the proof above covers that.
pub proof fn a_run_hides_stars_and_other_runs(a: State, b: State, user: User, now: Now, id: Text) {
  require look_alike(a, b, user, id)
  claim if overviews.one(user, a, now, id) returns from_a
      and overviews.one(user, b, now, id) returns from_b {
    identical(from_a, from_b)
  }

  if overviews.one(user, a, now, id) returns from_a
      and overviews.one(user, b, now, id) returns from_b {
    prove identical(from_a.tallies, from_b.tallies)
    prove identical(from_a.crew, from_b.crew)
    prove identical(from_a.my_scores, from_b.my_scores)
    prove identical(from_a.plan, from_b.plan)
  }
}

proof fn a_card_hides_stars(
  a: State,
  b: State,
  user: User,
  now: Now,
  card: Overview,
  twin: Overview,
) {
  require look_alike(a, b, user, card.id)
  require overviews.one(user, a, now, card.id) returns from_a and identical(card, from_a)
  require overviews.one(user, b, now, card.id) returns from_b and identical(twin, from_b)
  claim identical(card, twin)

  a_run_hides_stars_and_other_runs(a, b, user, now, card.id)
}

pub fn the_list_hides_stars(a: State, b: State, user: User, now: Now) -> ProofOnly<Bool>
    fails nothing {
  claim result

  from_a = overviews.current(user, a, now) catch _ { return proof_only(false) }
  from_b = overviews.current(user, b, now) catch _ { return proof_only(false) }
  prove if all_look_alike(a, b, user) { identical(from_a, from_b) } by {
    prove from_a.size == from_b.size
    prove every i, shown in from_a { shown.id == from_b[i].id }
    prove every i, shown in from_a { identical(shown, from_b[i]) } by {
      prove look_alike(a, b, user, shown.id)
      a_card_hides_stars(a, b, user, now, shown, from_b[i])
    }
  }

  proof_only(if all_look_alike(a, b, user) { identical(from_a, from_b) })
}

pub fn the_history_hides_stars(a: State, b: State, user: User, now: Now) -> ProofOnly<Bool>
    fails nothing {
  claim result

  from_a = outcome(() => overviews.history(user, a, now))
  from_b = outcome(() => overviews.history(user, b, now))
  proof_only(if all_look_alike(a, b, user) { identical(from_a, from_b) })
}
