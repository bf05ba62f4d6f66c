// What a run's screen shows of its plan. Each expected figure was worked out by hand.
import test_tabs { css }
import server/scenarios
import ../../share/route { Route, Stop }
import ../fixtures {
  cadney_park, coober_pedy, fuel_run, glendambo, ingomar, new_convoy, stuart_highway, timed,
}
import ../main { play }
import ../people { invited }
import ../state { Details }
import ./helpers/run_page { drawn_stops, figure }

with scenarios, test_tabs

test "the drawing, the figures and the itinerary all show the best plan" {
  play(() => {
    convoy = new_convoy(fuel_run(stuart_highway(most_stops: 2)))
    convoy.ann.send(convoy.score(ingomar, :food, 5))
    convoy.ann.send(convoy.score(ingomar, :shade, 4))
    convoy.ann.send(convoy.score(glendambo, :showers, 2))
    convoy.ann.send(convoy.score(cadney_park, :food, 5))
    tab = convoy.bo.open_tab(convoy.address())

    expect tab.is_visible("Port Augusta to Marla · Thu 4 Mar 2027, 5:30 am")
    expect drawn_stops(tab) == ["Pimba", "Ingomar"]
    expect tab.texts(css(".chosen .dot")) == ["1", "2"]
    expect tab.texts(css(".arch")) == ["2h", "3h", "4h"]
    expect tab.texts(css(".stats dd")) == [
      "2",
      "of 2 allowed",
      "4h",
      "limit 4h",
      "9h",
      "not counting breaks",
      "+3",
      "1 of 2 drivers scored",
    ]

    tab.click("Itinerary")
    expect tab.texts(css(".halt h3")) == ["Port Augusta", "Pimba", "Ingomar", "Marla"]
    expect tab.texts(css(".drive strong")) == ["2h", "3h", "4h"]
    expect tab.texts(css(".spare")) == ["2h to spare", "1h to spare", "Right on the limit"]
    expect tab.texts(css(".drive small"))
      == ["Passes Glendambo", "Passes Coober Pedy · Cadney Park"]
    expect tab.texts(css(".verdict > span"))
      == ["Not scored", "Food 5.0", "Showers –", "Shade 4.0", "+3"]
  })
}

test "the figures tell what a plan uses from what it's allowed" {
  play(() => {
    convoy = new_convoy()
    tab = convoy.ann.open_tab(convoy.address())
    expect figure(tab, "Stops") == ["2", "of 3 allowed"]
    expect figure(tab, "Longest leg") == ["3h 20m", "limit 4h"]
  })
}

test "each stop is drawn as far along the road as it is" {
  play(() => {
    convoy = new_convoy()
    tab = convoy.ann.open_tab(convoy.address())
    start = tab.bounding_box(css(".marker", text: "Port Augusta")).x
    width = tab.bounding_box(css(".marker", text: "Marla")).x - start
    for (label, minutes) in [("Pimba", 120.0), ("Ingomar", 300.0), ("Cadney Park", 480.0)] {
      drawn_at = tab.bounding_box(css(".marker", text: label)).x - start
      expect (drawn_at - width * minutes / 540.0).abs() < 1.0
    }
  })
}

test "a leg's gauge is filled by its share of the limit" {
  play(() => {
    convoy = new_convoy()
    tab = convoy.dee.open_tab(convoy.address())
    whole = tab.bounding_box(css(".drive:nth-child(2) .gauge")).width
    filled = tab.bounding_box(css(".drive:nth-child(2) .gauge div")).width
    expect (filled - whole * 200.0 / 240.0).abs() < whole / 100.0
  })
}

test "a driver who follows a link to someone else's run is told why they can't see it" {
  play(() => {
    (convoy, (cy, _)) = (new_convoy(), invited("cy"))
    expect cy.open_tab(convoy.address())
      .is_visible("You aren't on that run, or it has been deleted.")
  })
}

test "when stops are too far apart, the screen names and marks those stretches" {
  play(() => {
    convoy = new_convoy(fuel_run(stuart_highway(longest_leg: 100)))
    tab = convoy.ann.open_tab(convoy.address())
    expect tab.texts(css(".stage")) == ["No plan fits"]
    expect tab.texts(css(".no-plan p"))
      == ["Port Augusta to Pimba is 20m over the 1h 40m limit, and needs a stop in between."]
    expect tab.texts(css(".too-long .place")) == ["Pimba"] and tab.count(css(".chosen")) == 0
  })
}

test "when the schedule allows too few stops, the screen says how many it would take" {
  play(() => {
    convoy = new_convoy(fuel_run(stuart_highway(most_stops: 1)))
    expect convoy.ann.open_tab(convoy.address()).texts(css(".no-plan p"))
      == ["Keeping every leg within 4h takes at least 2 stops, and the schedule allows 1."]
  })
}

test "when the timetable can't be kept, the run and its form say why, and it can't be posted" {
  play(() => {
    (route, reasons): (Route, List<Text>) = each(
      (
        timed(539, 0, []),
        [
          "Port Augusta to Marla is 1m over the 8h 59m daily limit, with nowhere to sleep on the way.",
        ],
      ),
      (
        timed(180, 1, [glendambo]),
        [
          "Port Augusta to Glendambo is 20m over the 3h daily limit, with nowhere to sleep on the way.",
          "Glendambo to Marla is 2h 40m over the 3h daily limit, with nowhere to sleep on the way.",
        ],
      ),
      (
        timed(300, 1, [glendambo, coober_pedy]),
        ["Keeping every day within 5h takes at least 2 nights, and the timetable allows 1."],
      ),
      (
        timed(480, 1, [cadney_park], stuart_highway(most_stops: 2)),
        [
          "Keeping every leg within 4h and every day within 8h, with 1 night allowed, takes at least 3 stops, and the schedule allows 2.",
        ],
      ),
    )
    convoy = new_convoy(fuel_run(route))
    tab = convoy.dee.open_tab(convoy.address())
    expect tab.texts(css(".no-plan p")) == reasons and tab.is_disabled("Post plan")
    expect convoy.dee.send(convoy.post()) fails e and e.message.starts_with("No plan fits")
    tab.click("Edit")
    expect tab.is_visible("Save") and tab.texts(css(".no-plan p")) == reasons
  })
}

test "a driver's screens fit a phone, even with the largest route and long names" {
  set_time_limit(120s)
  play(() => {
    stops = List.filled_by(60, id => Stop { id, name: "W".repeat(60), minutes: 30 })
    route = Route { ..stuart_highway(most_stops: 60), origin: "W".repeat(60), stops }
    convoy = new_convoy(Details { ..fuel_run(route), title: "W".repeat(80) })
    tab = convoy.ann.open_tab(convoy.address())
    tab.resize(360, 800)
    for link in ["Itinerary", "Your scores", "All scores", "Runs"] {
      tab.click(link)
      expect not tab.overflows_horizontally(css("html"))
    }
  })
}
