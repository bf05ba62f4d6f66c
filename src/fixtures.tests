// What the tests share. A scene starts on Monday 2027-03-01, at 5 pm in Perth.
import calls { ExportCall, Seen }
import time
import server/scenarios { TestClient, anonymous }
import ../share/route { Route, Stop, Timetable }
import ../share/scoring { Aspect, Stars }
import ./account { joined, signed_in }
import ./overviews { Overview }
import ./people { id_of, invited }
import ./scores { Question }
import ./state { Details }
import ./plans { Proposal }
import ./runs
import ./crew

pub fn day(text: Str) -> time.Date { time.Date.parse(text) else panic("that isn't a date") }

// The stops' ids.
pub const pimba = 11
pub const glendambo = 12
pub const ingomar = 13
pub const coober_pedy = 14
pub const cadney_park = 15

// The stops are 120, 200, 300, 380 and 480 minutes along, and Marla is 540.
pub fn stuart_highway(longest_leg: Int = 240, most_stops: Int = 3) -> Route {
  Route {
    origin: "Port Augusta",
    stops: [
      Stop { id: pimba, name: "Pimba", minutes: 120 },
      Stop { id: glendambo, name: "Glendambo", minutes: 80 },
      Stop { id: ingomar, name: "Ingomar", minutes: 100 },
      Stop { id: coober_pedy, name: "Coober Pedy", minutes: 80 },
      Stop { id: cadney_park, name: "Cadney Park", minutes: 100 },
    ],
    destination: "Marla",
    final_minutes: 60,
    longest_leg,
    most_stops,
  }
}

// The whole highway, which is too long to draw across a phone. Each stop's id is its place.
pub fn to_darwin() -> Route {
  stops = [
    ("Pimba", 115), ("Glendambo", 75), ("Coober Pedy", 170), ("Cadney Park", 100), ("Marla", 55),
    ("Kulgera", 120), ("Erldunda", 50), ("Stuarts Well", 72), ("Alice Springs", 62),
    ("Aileron", 90), ("Ti Tree", 40), ("Barrow Creek", 60), ("Wycliffe Well", 62),
    ("Tennant Creek", 88), ("Threeways", 17), ("Renner Springs", 90), ("Elliott", 62),
    ("Dunmarra", 68), ("Daly Waters", 30), ("Mataranka", 112), ("Katherine", 70),
    ("Pine Creek", 62), ("Adelaide River", 75),
  ]

  Route {
    origin: "Port Augusta",
    stops: List.filled_by(stops.size, i => Stop {
      id: i + 1,
      name: stops[i].0,
      minutes: stops[i].1,
    }),
    destination: "Darwin",
    final_minutes: 80,
    longest_leg: 315,
    most_stops: 8,
  }
}

// The same ends, with this many stops that are 30 minutes apart. Their ids count from 0.
pub fn roadhouses(count: Int, most_stops: Int = 60) -> Route {
  stops = List.filled_by(count, id => Stop { id, name: "Roadhouse {id}", minutes: 30 })
  Route { ..stuart_highway(most_stops: most_stops), stops }
}

// The same route with its timetable on, and "Can sleep here" at the stops that have these ids.
pub fn timed(
  longest_day: Int,
  most_nights: Int,
  beds: [Int],
  route: Route = stuart_highway(),
  shortest_rest: Int = 420,
) -> Route {
  Route {
    ..route,
    stops: route.stops.map(stop => Stop { ..stop, can_sleep: beds.has(stop.id) }),
    timetable: Timetable { break_minutes: 30, longest_day, shortest_rest, most_nights },
  }
}

// The same route with "Must stop" at the stops that have these ids.
pub fn stopping_at(ids: [Int], route: Route = stuart_highway(most_stops: 5)) -> Route {
  Route { ..route, stops: route.stops.map(stop => Stop { ..stop, must_stop: ids.has(stop.id) }) }
}

pub fn fuel_run(route: Route = stuart_highway(), date: Str = "2027-03-04") -> Details {
  Details {
    title: "Fuel run",
    date: day(date),
    leaves_at: time.TimeOfDay.of(5, 30, 0) else never,
    route,
  }
}

// Dee has dispatched a run, and Ann and Bo are its drivers.
pub data Convoy {
  id: Text,
  dee: TestClient,
  ann: TestClient,
  ann_id: Text,
  bo: TestClient,
  bo_id: Text,
}

pub fn new_convoy(details: Details = fuel_run()) -> Convoy {
  (dee, _) = invited("dee", :dispatcher)
  ((ann, ann_id), (bo, bo_id)) = (invited("ann"), invited("bo"))
  id = dee.send(Server.runs.create(details))
  dee.send(Server.crew.assign(id, ann_id))
  dee.send(Server.crew.assign(id, bo_id))
  Convoy { id, dee, ann, ann_id, bo, bo_id }
}

// A race test replays its setup for each order that it tries, so a shorter one lets it try more.
// Here the admin stands in for Dee, Ann joins by herself, and Bo is just a visitor.
pub fn quick_convoy(details: Details = fuel_run()) -> Convoy {
  (dee, ann) = (signed_in("admin"), joined("ann"))
  (id, ann_id) = (dee.send(Server.runs.create(details)), id_of(dee, "ann"))
  dee.send(Server.crew.assign(id, ann_id))
  Convoy { id, dee, ann, ann_id, bo: anonymous(), bo_id: "" }
}

// Three days to Darwin, with nine liked stops.
pub fn darwin_convoy() -> Convoy {
  convoy = quick_convoy(fuel_run(timed(720, 2, [3, 5, 7, 9, 14, 19, 21], to_darwin())))
  convoy.like([2, 3, 5, 6, 10, 13, 15, 18, 20])
  convoy
}

// Another run with the same drivers.
pub fn Convoy.next_run(self, details: Details = fuel_run()) -> Convoy {
  id = @dee.send(Server.runs.create(details))
  @dee.send(Server.crew.assign(id, @ann_id))
  if not @bo_id.is_empty() { @dee.send(Server.crew.assign(id, @bo_id)) }
  Convoy { ..self, id }
}

// The run as Dee sees it now.
pub fn Convoy.run(self) -> Overview { @dee.send(Server.overviews.one(@id)) }

// The only other run, which leaves after this one.
pub fn Convoy.later_run(self) -> Overview {
  [_this, later] = @dee.send(Server.overviews.current()) else panic("there should be two runs")
  later
}

pub fn Convoy.points(self) -> List<Int> { @run().tallies.map(tally => tally.points()) }

pub fn Convoy.score(self, stop_id: Int, aspect: Aspect, stars: Stars?) -> ExportCall<()> {
  Server.scores.give(Question { run_id: @id, stop_id, aspect }, stars)
}

// The call that posts the plan as it is now. It can be sent later, as from a screen that's behind.
pub fn Convoy.post(self) -> ExportCall<()> {
  run = @run()
  Server.plans.post(Seen.of(Proposal { run: run.version, stops: run.plan else [] }), "")
}

pub fn Convoy.withdraw(self) -> ExportCall<()> {
  Server.plans.withdraw(Seen.of(@run().version), "")
}

// Ann gives each of these stops 5 stars for food, which is 2 points.
pub fn Convoy.like(self, stop_ids: [Int]) {
  for stop_id in stop_ids { @ann.send(@score(stop_id, :food, 5)) }
}

pub fn Convoy.address(self) -> Text { "/runs/{@id}" }

pub fn Convoy.edit_address(self) -> Text { "/runs/{@id}/edit" }

// The form for a new run that copies this one.
pub fn Convoy.copy_address(self) -> Text { "/runs/new?from={@id}" }
