// The drawing of a road can be read, however narrow the screen and however close the stops.
import test_tabs { BoundingBox, BrowserTab, css }
import server/scenarios { becomes_true }
import ../../share/route { Route, Stop }
import ../fixtures { darwin_convoy, fuel_run, quick_convoy, timed, to_darwin }
import ../main { play }
import ./helpers/run_page { drawn_stops, put_on_paper }

with scenarios, test_tabs

fn are_apart(boxes: [BoundingBox]) -> Bool {
  every i in 0..boxes.size { boxes[..i].all(earlier => not earlier.overlaps(boxes[i])) }
}

// Whether it's between the sides of the drawing, as that's scrolled now.
fn is_in_view(tab: BrowserTab, target: Str) -> Bool {
  frame = tab.bounding_box(css(".drawing"))
  tab.bounding_boxes(target).all(box => {
    frame.x <= box.x and box.x + box.width <= frame.x + frame.width
  })
}

test "on a phone, the road to Darwin has its pins and times apart, and says that it scrolls" {
  set_time_limit(120s)
  play(() => {
    convoy = quick_convoy(fuel_run(to_darwin()))
    for id in [2, 3, 6, 10, 13, 15, 18, 20] { convoy.ann.send(convoy.score(id, :food, 5)) }
    tab = convoy.ann.open_tab(convoy.address())
    tab.resize(390, 800)
    expect drawn_stops(tab).join(", ")
      == "Glendambo, Coober Pedy, Kulgera, Aileron, Wycliffe Well, Threeways, Dunmarra, Mataranka"
    expect tab.texts(css(".arch")).join(", ")
      == "3h 10m, 2h 50m, 4h 35m, 4h 34m, 2h 42m, 1h 45m, 3h 40m, 2h 22m, 4h 47m"
    expect are_apart(tab.bounding_boxes(css(".chosen .dot")))
    expect are_apart(tab.bounding_boxes(css(".arch span")))

    (hint, darwin) = ("Scroll sideways to reach Darwin →", css(".place", text: "Darwin"))
    expect tab.is_visible(hint) and is_in_view(tab, css(".scroll-hint"))
    tab.scroll_by(css(".drawing"), 2_000.0, 0.0)
    expect becomes_true(2s, () => is_in_view(tab, darwin))

    tab.resize(1_280, 800)
    expect is_in_view(tab, css(".place")) and not tab.is_visible(hint)
  })
}

test "on a phone, the two nights on the way to Darwin can be told from the breaks without colour" {
  set_time_limit(120s)
  play(() => {
    convoy = darwin_convoy()
    tab = convoy.ann.open_tab(convoy.address())
    tab.resize(390, 800)
    expect_no_overlap(tab, 390)
    expect tab.texts(css(".marker:has(svg) .place")) == ["Marla", "Tennant Creek"]
    expect tab.texts(css(".chosen .dot")).join(" ") == "1 2 3 4 5 6 7 8"
    expect tab.bounding_boxes(css(".chosen .dot")).map(pin => pin.height > pin.width * 1.3)
      == [false, false, true, false, false, true, false, false]
    expect tab.has_text(css(".key"), "marks a night")

    tab.click("Itinerary")
    expect tab.is_visible("Night 2") and not tab.overflows_horizontally(css("html"))
  })
}

// ## Any route

table Drive | minutes: Int {
  shortest  | 1
  usual     | 95
  longest   | 1_439
}

type RunLength = Int where 1 <= it <= 30

// Some stops in a row, each the same drive from the last. The plan takes in any that are liked.
pub data Cluster { count: RunLength, drive: Drive, is_liked: Bool }
pub type Clusters = List<Cluster> where it.size <= 3

fn boxes_of(tab: BrowserTab, selector: Str) -> List<BoundingBox> {
  if tab.is_visible(css(selector)) { tab.bounding_boxes(css(selector)) } else { [] }
}

// Names that slant can be apart while their boxes overlap, so this measures across the slant.
fn are_names_apart(names: [BoundingBox], degrees: F64) -> Bool {
  (sine, cosine) = (degrees.to_radians().sin(), degrees.to_radians().cos())
  every i in 1..names.size {
    (left, right) = (names[i - 1], names[i])
    thickness = (left.height * cosine - left.width * sine) / (cosine * cosine - sine * sine)
    not left.overlaps(right) or (right.x - left.x) * sine >= thickness
  }
}

fn expect_no_overlap(tab: BrowserTab, width: Int) {
  (pins_and_times, names) = (boxes_of(tab, ".dot, .arch span"), boxes_of(tab, ".place"))
  expect pins_and_times.size >= 2 and are_apart(pins_and_times)
  expect are_names_apart(names, if width < 640 { 90.0 } else { 40.0 })
  expect names.all(name => pins_and_times.all(other => not other.overlaps(name)))
  expect not tab.overflows_horizontally(css("html"))
}

// Looks at the run's screen, its printout and its card on the first screen. With a daily limit,
// every stop has "Can sleep here".
fn expect_readable(clusters: [Cluster], longest_leg: Int, longest_day: Int? = none) {
  drives = clusters.flat_map(cluster => List.filled(cluster.count, cluster))
  name = "W".repeat(60)
  stops = List.filled_by(min(drives.size, 60), id => {
    Stop { id, name, minutes: drives[id].drive.minutes }
  })

  var route = Route {
    origin: name,
    stops,
    destination: name,
    final_minutes: 1,
    longest_leg,
    most_stops: 60,
  }

  if longest_day is some(limit) { route = timed(limit, 6, stops.map(stop => stop.id), route) }
  convoy = quick_convoy(fuel_run(route))
  for stop in stops {
    if drives[stop.id].is_liked { convoy.ann.send(convoy.score(stop.id, :food, 5)) }
  }

  tab = convoy.dee.open_tab(convoy.address())
  if longest_day is not none { expect tab.count(css(".marker.night")) == 6 }
  for width in [320, 390, 640, 1_280] {
    tab.resize(width, 800)
    expect_no_overlap(tab, width)
    expect tab.overflows_horizontally(css(".drawing")) == tab.is_visible(css(".scroll-hint"))
  }

  put_on_paper(tab)
  expect_no_overlap(tab, 700)
  expect not tab.overflows_horizontally(css(".drawing")) and not tab.is_visible(css(".scroll-hint"))

  tab.set_printing(false)
  tab.click("Runs")
  for width in [320, 1_280] {
    tab.resize(width, 800)
    expect_no_overlap(tab, width)
    expect not tab.overflows_horizontally(css(".drawing"))
  }
}

test "no pins, times or names overlap, and a road that's cut off says so" (
  clusters: Clusters,
  has_plan: Bool,
) {
  set_time_limit(120s)
  play(() => expect_readable(clusters, if has_plan { 1_440 } else { 90 }))
}

test "nothing in a drawing overlaps with the most stops, or the most that are named on paper" {
  set_time_limit(120s)
  play(() => {
    count = each(9, 30)
    (drive, is_liked, longest_leg) = each(
      (Drive.shortest, true, 1_440),
      (Drive.shortest, false, 1_440),
      (Drive.longest, false, 90),
    )
    expect_readable(List.filled(2, Cluster { count, drive, is_liked }), longest_leg)
  })
}

test "nothing in a drawing overlaps with the most nights, side by side or among many breaks" {
  set_time_limit(120s)
  play(() => {
    (count, longest_day) = each((3, 1), (9, 3), (30, 9))
    cluster = Cluster { count, drive: :shortest, is_liked: true }
    expect_readable(List.filled(2, cluster), 1_440, longest_day)
  })
}
