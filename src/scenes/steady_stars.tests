// A driver taps one star after another, so a tap mustn't move any of them.
import test_tabs { BoundingBox, BrowserTab, css }
import server/scenarios { wait }
import ../../share/route { Route, Stop }
import ../account { joined }
import ../crew
import ../fixtures { Convoy, fuel_run, new_convoy, pimba, quick_convoy, stuart_highway, timed }
import ../main { play }
import ../people { id_of }
import ./helpers/run_page { drawn_stops }

with scenarios, test_tabs

const offer = "Use those scores"

fn stars_in(tab: BrowserTab) -> List<BoundingBox> { tab.bounding_boxes(css(".stars button")) }

fn tap_and_expect_no_move(tab: BrowserTab, star: Str) {
  before = stars_in(tab)
  tab.tap(star)
  wait(1s)
  after = stars_in(tab)
  expect after.size == before.size
  for i, box in before { expect after[i] == box }
}

test "the stars stay put as the offer of earlier scores runs out, and comes back" {
  set_time_limit(120s)
  play(() => {
    earlier = new_convoy()
    earlier.like([pimba])
    convoy = earlier.next_run(fuel_run(stuart_highway(most_stops: 5)))
    tab = convoy.ann.open_tab(convoy.address())
    tab.resize(each(390, 1_280), 800)
    (food, shade) = ("5 stars for food at Pimba", "5 stars for shade at Pimba")
    tab.hover(shade)
    expect 60.0 < tab.bounding_box(offer).y < 800.0

    for star in [food, shade] { tap_and_expect_no_move(tab, star) }
    expect convoy.points() == [4, 0, 0, 0, 0] and convoy.run().tallies[1].drivers == 0
    expect drawn_stops(tab) == ["Pimba", "Ingomar"]
    expect not tab.is_visible(offer) and not tab.has_text(css("body"), "You've scored")

    // It also has to have its room on a screen that opens with nothing to offer.
    if each(false, true) {
      tab.reload()
      tab.hover(shade)
    }

    for star in [food, shade] { tap_and_expect_no_move(tab, star) }
    expect convoy.points() == [0, 0, 0, 0, 0]
    expect tab.is_visible(offer) and tab.is_visible("You've scored 1 of these stops on other runs.")
  })
}

test "the offer keeps its room when a first star pushes its run out of the 50 that are remembered" {
  set_time_limit(120s)
  play(() => {
    oldest = quick_convoy()
    oldest.like([pimba])
    for _ in 0..49 { oldest.next_run(fuel_run(road_of(1, 5))).like([1]) }
    convoy = oldest.next_run()
    tab = convoy.ann.open_tab(convoy.address())
    expect tab.is_visible(offer)
    tab.click("5 stars for food at Ingomar")
    expect tab.texts(css(".card p")) == ["There's nothing to fill in from other runs."]
  })
}

// ## Any run
// These windows are tall enough not to scroll, since a browser may hide a move by scrolling.

fn road_of(count: Int, minutes: Int) -> Route {
  stops = List.filled_by(count, i => Stop { id: i + 1, name: "Bore {i + 1}", minutes })
  Route { ..stuart_highway(longest_leg: 1_440, most_stops: 60), stops }
}

type StopCount = Int where 1 <= it <= 14
type Width = Int where 320 <= it <= 1_280
type Stretch = Int where 1 <= it <= 700

// The stop's number is taken round the route, so that taps often meet.
pub data Tap { stop: StopCount, is_liked: Bool }
pub type Taps = List<Tap> where 1 <= it.size <= 4

test "no tap on a star moves one, whatever the road, the screen and the earlier scores" (
  count: StopCount,
  minutes: Stretch,
  has_timetable: Bool,
  scored_before: StopCount?,
  width: Width,
  taps: Taps,
) {
  set_time_limit(120s)
  play(() => {
    road = road_of(count, minutes)
    route = if has_timetable { timed(1_440, 6, road.every_stop(), road) } else { road }
    convoy = quick_convoy(fuel_run(route))
    convoy.next_run(fuel_run(route)).like(road.every_stop()[..min(count, scored_before else 0)])

    tab = convoy.ann.open_tab(convoy.address())
    tab.resize(width, 5_000)
    for tap in taps {
      stars = if tap.is_liked { "5 stars" } else { "1 star" }
      tap_and_expect_no_move(tab, "{stars} for food at Bore {(tap.stop - 1) % count + 1}")
    }
  })
}

// ## Any width
// A tap also rewords and redraws things, which may only need another line at a few widths.

// Whatever moves a row moves those below it.
fn last_star_at(tab: BrowserTab, width: Int) -> BoundingBox {
  tab.resize(width, 5_000)
  tab.bounding_box(css(".scorecard li:last-child .picker:last-child button:last-child"))
}

fn expect_no_move_at_any_width(convoy: Convoy) {
  tab = convoy.ann.open_tab(convoy.address())
  widths = List.filled_by(30, i => 320 + 4 * i) + [480, 500, 520, 640, 768, 896, 920, 1_120, 1_280]
  before = widths.map(width => last_star_at(tab, width))
  tab.tap("5 stars for food at Bore 12")
  wait(1s)
  for i, width in widths {
    expect (width, last_star_at(tab, width)) == (width, before[i])
  }
}

test "no star moves when another stop makes the drawing too wide for the screen" {
  set_time_limit(120s)
  play(() => {
    convoy = quick_convoy(fuel_run(road_of(14, 5)))
    convoy.like([1, 2, 3, 4])
    expect_no_move_at_any_width(convoy)
  })
}

test "no star moves when a tenth driver scores" {
  set_time_limit(120s)
  play(() => {
    convoy = quick_convoy(fuel_run(Route { ..road_of(12, 5), most_stops: 0 }))
    for i in 0..9 {
      driver = joined("driver{i}")
      convoy.dee.send(Server.crew.assign(convoy.id, id_of(convoy.dee, "driver{i}")))
      driver.send(convoy.score(1, :food, 3))
    }

    expect_no_move_at_any_width(convoy)
  })
}

test "no star moves when the offer goes from ten stops to nine" {
  set_time_limit(120s)
  play(() => {
    convoy = quick_convoy(fuel_run(Route { ..road_of(12, 5), most_stops: 0 }))
    convoy.next_run(fuel_run(road_of(12, 5))).like(List.filled_by(10, i => i + 3))
    expect_no_move_at_any_width(convoy)
  })
}

test "no star moves when a stop that's far along joins the plan" {
  set_time_limit(120s)
  play(() => {
    convoy = quick_convoy(fuel_run(road_of(13, 701)))
    convoy.like(List.filled_by(11, i => i + 1) + [13])
    expect_no_move_at_any_width(convoy)
  })
}
