import tasks
import server/scenarios { anonymous, kill, start, wait }
import ./account { joined, signed_in }
import ./crew
import ../share/route { Route, Stop }
import ./fixtures {
  cadney_park, fuel_run, glendambo, ingomar, new_convoy, pimba, quick_convoy, stuart_highway,
}
import ./main { play }
import ./people { invited }
import ./runs
import ./overviews

with scenarios

test "the suggested plan follows the drivers' scores" {
  play(() => {
    convoy = new_convoy()
    expect convoy.run().plan == some([2, 4])

    convoy.ann.send(convoy.score(ingomar, :food, 5))
    convoy.bo.send(convoy.score(ingomar, :shade, 4))
    convoy.bo.send(convoy.score(glendambo, :showers, 1))
    expect convoy.points() == [0, -2, 3, 0, 0]
    expect convoy.run().plan == some([1, 3])
  })
}

test "a driver's new stars replace their old ones, and can be taken back" {
  play(() => {
    convoy = new_convoy()
    convoy.ann.send(convoy.score(pimba, :food, 5))
    convoy.ann.send(convoy.score(pimba, :food, 4))
    expect convoy.points()[0] == 1 and convoy.run().crew[0].stops_scored == 1
    convoy.ann.send(convoy.score(pimba, :food, none))
    expect convoy.points()[0] == 0 and convoy.run().crew[0].stops_scored == 0
  })
}

test "a visitor, another run's driver and the dispatcher can't score" {
  play(() => {
    (convoy, (cy, cy_id)) = (new_convoy(), invited("cy"))
    convoy.dee.send(Server.crew.assign(convoy.dee.send(Server.runs.create(fuel_run())), cy_id))
    giving = convoy.score(pimba, :food, 5)
    expect anonymous().send(giving) fails e and e.kind is :signed_out
    expect cy.send(giving) fails e and e.message.contains("You aren't on that run")
    expect convoy.dee.send(giving) fails e and e.message.contains("You aren't on that run")
    expect convoy.points() == [0, 0, 0, 0, 0]
  })
}

test "a driver's scores count only while they're on the run" {
  play(() => {
    convoy = new_convoy()
    convoy.ann.send(convoy.score(pimba, :food, 5))
    convoy.dee.send(Server.crew.take_off(convoy.id, convoy.ann_id))
    expect convoy.points()[0] == 0
    expect convoy.ann.send(convoy.score(pimba, :food, 1)) fails e and e.kind is :not_found
    convoy.dee.send(Server.crew.assign(convoy.id, convoy.ann_id))
    expect convoy.points()[0] == 2
  })
}

test "a stop that isn't on the route can't be scored" {
  play(() => {
    convoy = new_convoy()
    expect convoy.ann.send(convoy.score(99, :food, 5)) fails e
      and e.message == "That stop is no longer on the route."
  })
}

test "scoring closes when the run's day ends" {
  play(() => {
    convoy = new_convoy(fuel_run(date: "2027-03-01"))
    wait(6h)
    convoy.ann.send(convoy.score(pimba, :food, 5))
    wait(1h)
    expect convoy.ann.send(convoy.score(pimba, :food, 1)) fails e
      and e.message == "This run has already left, so scoring is closed."
  })
}

// This is too long to run in many orders, so the next two try each of its races by itself.
test "scores that arrive at once all count, and outlast a restart" {
  play(() => {
    convoy = new_convoy()
    drivers = [copy convoy.ann, copy convoy.bo]
    simulate(only: [], () => {
      _ = tasks.map_index(
        6,
        i => drivers[i % 2].post_call(convoy.score(pimba, Aspect.all[i % 3], 5)),
      )
    })

    kill()
    start([])
    expect convoy.points() == [12, 0, 0, 0, 0]
  })
}

test "one driver's scores that arrive at once all count" {
  play(() => {
    convoy = quick_convoy()
    simulate(only: [], () => {
      _ = tasks.map_index(3, i => convoy.ann.post_call(convoy.score(pimba, Aspect.all[i], 5)))
    })

    expect convoy.points() == [6, 0, 0, 0, 0]
  })
}

test "two drivers' scores that arrive at once both count" {
  play(() => {
    (admin, drivers) = (signed_in("admin"), [joined("ann"), joined("bo")])
    run_id = admin.send(Server.runs.create(fuel_run()))
    for driver in admin.send(Server.crew.drivers()) {
      admin.send(Server.crew.assign(run_id, driver.id))
    }

    giving = Server.scores.give(Question { run_id, stop_id: pimba, aspect: :food }, 5)
    _ = simulate(only: [], () => tasks.map_index(2, i => drivers[i].post_call(giving)))
    expect admin.send(Server.overviews.one(run_id)).tallies[0].points() == 4
  })
}

test "reusing takes the driver's own latest score for each name, and fills only the blanks" {
  play(() => {
    first = new_convoy()
    for stop_id in [pimba, glendambo, ingomar] { first.ann.send(first.score(stop_id, :food, 5)) }
    first.bo.send(first.score(cadney_park, :food, 5))
    second = first.next_run()
    second.ann.send(second.score(glendambo, :food, 4))

    var route = stuart_highway()
    route.stops[0] = Stop { id: 99, name: "PIMBA ", minutes: 120 }
    third = first.next_run(fuel_run(route))
    third.ann.send(third.score(ingomar, :shade, 1))
    expect third.ann.send(Server.scores.reusable(third.id)) == 2
    third.ann.send(Server.scores.reuse(third.id))
    expect third.points() == [2, 1, -2, 0, 0]
  })
}

test "two stops on one run are different places, even if they have the same name" {
  play(() => {
    var route = stuart_highway()
    route.stops[0].name = "Rest area"
    route.stops[1].name = "Rest area"
    convoy = new_convoy(fuel_run(route))
    convoy.ann.send(convoy.score(route.stops[0].id, :shade, 5))
    expect convoy.ann.send(Server.scores.reusable(convoy.id)) == 0
  })
}

test "two stops with the same name each get their own scores back" {
  play(() => {
    var route = stuart_highway()
    route.stops[0].name = "Rest area"
    route.stops[1].name = "Rest area"
    first = new_convoy(fuel_run(route))
    first.ann.send(first.score(route.stops[0].id, :shade, 5))
    first.ann.send(first.score(route.stops[1].id, :shade, 1))
    again = first.next_run(fuel_run(route))
    again.ann.send(Server.scores.reuse(again.id))
    expect again.points() == [2, -2, 0, 0, 0]
  })
}

// There are few names, so that stops often share one.
pub type Name = bore | creek | tank
pub type Opinions = List<(Name, Stars?)> where 1 <= it.size <= 4

// One of the two runs may go without the road's first stop.
pub type FirstStop = on_both | dropped | added

test "reused stars only ever go to the place that they were given to" (
  opinions: Opinions,
  first_stop: FirstStop,
  is_retyped: Bool,
) {
  play(() => {
    stops = List.filled_by(opinions.size, id => Stop { id, name: opinions[id].0.name, minutes: 10 })
    earlier_stops = stops[Int(first_stop is :added)..]
    later_stops = stops[Int(first_stop is :dropped)..]

    // A route that's typed in again has new ids, and one that's run again keeps them.
    renumbered = later_stops.map(stop => Stop { ..stop, id: stop.id + 100 * Int(is_retyped) })
    earlier = quick_convoy(fuel_run(Route { ..stuart_highway(), stops: earlier_stops }))
    for stop in earlier_stops {
      earlier.ann.send(earlier.score(stop.id, :food, opinions[stop.id].1))
    }

    later = earlier.dee.send(Server.runs.create(fuel_run(Route {
      ..stuart_highway(),
      stops: renumbered,
    })))

    earlier.dee.send(Server.crew.assign(later, earlier.ann_id))
    earlier.ann.send(Server.scores.reuse(later))

    reused = earlier.ann.send(Server.overviews.one(later)).my_scores else never
    for i, stop in later_stops {
      given = if earlier_stops.has(stop) { opinions[stop.id].1 } else { none }
      can_be_told_apart = not is_retyped or stops.count(other => other.name == stop.name) == 1
      expect reused[i].food == if can_be_told_apart { given } else { none }
    }
  })
}

test "scores can't be reused by a stranger, or once the plan is posted" {
  play(() => {
    (convoy, (cy, _)) = (new_convoy(), invited("cy"))
    expect cy.send(Server.scores.reuse(convoy.id)) fails e and e.kind is :not_found
    convoy.dee.send(convoy.post())
    expect convoy.ann.send(Server.scores.reuse(convoy.id)) fails e and e.kind is :forbidden
  })
}
