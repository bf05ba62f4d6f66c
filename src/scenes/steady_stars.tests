// A driver taps one star after another, so a tap mustn't move any of them.
import test_tabs { BoundingBox, BrowserTab, css }
import server/scenarios { wait }
import ../fixtures { fuel_run, new_convoy, pimba, stuart_highway }
import ../main { play }

with scenarios, test_tabs

const offer = "Use those scores"

fn stars_in(tab: BrowserTab) -> List<BoundingBox> { tab.bounding_boxes(css(".stars button")) }

fn tap_and_expect_no_move(tab: BrowserTab, star: Str) {
  before = stars_in(tab)
  tab.tap(star)
  wait(1s)
  after = stars_in(tab)
  expect after.size == before.size
  for i, box in before { expect after[i] == box }
}

test "the stars stay put as the offer of earlier scores runs out, and comes back" {
  set_time_limit(120s)
  play(() => {
    earlier = new_convoy()
    earlier.like([pimba])
    convoy = earlier.next_run(fuel_run(stuart_highway(most_stops: 5)))
    tab = convoy.ann.open_tab(convoy.address())
    tab.resize(each(390, 1_280), 800)
    (food, shade) = ("5 stars for food at Pimba", "5 stars for shade at Pimba")
    tab.hover(shade)
    expect 60.0 < tab.bounding_box(offer).y < 800.0

    for star in [food, shade] { tap_and_expect_no_move(tab, star) }
    expect convoy.points() == [4, 0, 0, 0, 0] and convoy.run().tallies[1].drivers == 0
    expect tab.texts(css(".chosen .place")) == ["Pimba", "Ingomar"]
    expect not tab.is_visible(offer) and not tab.has_text(css("body"), "You've scored")

    // It also has to have its room on a screen that opens with nothing to offer.
    if each(false, true) {
      tab.reload()
      tab.hover(shade)
    }

    for star in [food, shade] { tap_and_expect_no_move(tab, star) }
    expect convoy.points() == [0, 0, 0, 0, 0]
    expect tab.is_visible(offer) and tab.is_visible("You've scored 1 of these stops on other runs.")
  })
}
