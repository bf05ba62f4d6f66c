// What the tests share. A scene starts on Monday 2027-03-01, at 5 pm in Perth.
import time
import ../share/route { Route, Stop }
import ./state { Details }

pub fn day(text: Str) -> time.Date { time.Date.parse(text) else panic("that isn't a date") }

// The stops are 120, 200, 300, 380 and 480 minutes along, and Marla is 540.
pub fn stuart_highway(longest_leg: Int = 240, most_stops: Int = 3) -> Route {
  Route {
    origin: "Port Augusta",
    stops: [
      Stop { id: 11, name: "Pimba", minutes: 120 },
      Stop { id: 12, name: "Glendambo", minutes: 80 },
      Stop { id: 13, name: "Ingomar", minutes: 100 },
      Stop { id: 14, name: "Coober Pedy", minutes: 80 },
      Stop { id: 15, name: "Cadney Park", minutes: 100 },
    ],
    destination: "Marla",
    final_minutes: 60,
    longest_leg,
    most_stops,
  }
}

pub fn fuel_run(route: Route = stuart_highway(), date: Str = "2027-03-04") -> Details {
  Details {
    title: "Fuel run",
    date: day(date),
    leaves_at: time.TimeOfDay.of(5, 30, 0) else never,
    route,
  }
}
