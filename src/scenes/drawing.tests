// The drawing of a road can be read, however narrow the screen and however close the stops.
import test_tabs { BoundingBox, BrowserTab, css }
import server/scenarios { becomes_true }
import ../../share/route { Route, Stop }
import ../fixtures { fuel_run, quick_convoy }
import ../main { play }

with scenarios, test_tabs

// The whole highway, which is too long to draw across a phone. Each stop's id is its place.
fn to_darwin() -> Route {
  stops = [
    ("Pimba", 115), ("Glendambo", 75), ("Coober Pedy", 170), ("Cadney Park", 100), ("Marla", 55),
    ("Kulgera", 120), ("Erldunda", 50), ("Stuarts Well", 72), ("Alice Springs", 62),
    ("Aileron", 90), ("Ti Tree", 40), ("Barrow Creek", 60), ("Wycliffe Well", 62),
    ("Tennant Creek", 88), ("Threeways", 17), ("Renner Springs", 90), ("Elliott", 62),
    ("Dunmarra", 68), ("Daly Waters", 30), ("Mataranka", 112), ("Katherine", 70),
    ("Pine Creek", 62), ("Adelaide River", 75),
  ]

  Route {
    origin: "Port Augusta",
    stops: List.filled_by(stops.size, i => Stop {
      id: i + 1,
      name: stops[i].0,
      minutes: stops[i].1,
    }),
    destination: "Darwin",
    final_minutes: 80,
    longest_leg: 315,
    most_stops: 8,
  }
}

fn are_apart(boxes: [BoundingBox]) -> Bool {
  every i in 0..boxes.size { boxes[..i].all(earlier => not earlier.overlaps(boxes[i])) }
}

// Whether it's between the sides of the drawing, as that's scrolled now.
fn is_in_view(tab: BrowserTab, target: Str) -> Bool {
  frame = tab.bounding_box(css(".drawing"))
  tab.bounding_boxes(target).all(box => {
    frame.x <= box.x and box.x + box.width <= frame.x + frame.width
  })
}

test "on a phone, the road to Darwin has its pins and times apart, and says that it scrolls" {
  set_time_limit(120s)
  play(() => {
    convoy = quick_convoy(fuel_run(to_darwin()))
    for id in [2, 3, 6, 10, 13, 15, 18, 20] { convoy.ann.send(convoy.score(id, :food, 5)) }
    tab = convoy.ann.open_tab(convoy.address())
    tab.resize(390, 800)
    expect tab.texts(css(".chosen .place")).join(", ")
      == "Glendambo, Coober Pedy, Kulgera, Aileron, Wycliffe Well, Threeways, Dunmarra, Mataranka"
    expect tab.texts(css(".arch")).join(", ")
      == "3h 10m, 2h 50m, 4h 35m, 4h 34m, 2h 42m, 1h 45m, 3h 40m, 2h 22m, 4h 47m"
    expect are_apart(tab.bounding_boxes(css(".chosen .dot")))
    expect are_apart(tab.bounding_boxes(css(".arch span")))

    (hint, darwin) = ("Scroll sideways to reach Darwin", css(".place", text: "Darwin"))
    expect tab.is_visible(hint) and is_in_view(tab, css(".scroll-hint"))
    tab.scroll_by(css(".drawing"), 2_000.0, 0.0)
    expect becomes_true(2s, () => is_in_view(tab, darwin))

    tab.resize(1_280, 800)
    expect is_in_view(tab, css(".place")) and not tab.is_visible(hint)
  })
}
