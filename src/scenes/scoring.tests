// A driver scores the stops.
import test_tabs { BrowserTab, css }
import server/scenarios { becomes_true, wait }
import ../../share/route { Route, Stop }
import ../fixtures { Convoy, fuel_run, glendambo, ingomar, new_convoy, roadhouses, stuart_highway }
import ../main { play }
import ./helpers/run_page { drawn_stops, scores_of }

with scenarios, test_tabs

// A run opens at the scorecard for a driver who can score it.
fn anns_scorecard(convoy: Convoy) -> BrowserTab { convoy.ann.open_tab(convoy.address()) }

test "a driver's stars redraw the plan, on their screen and on the dispatcher's" {
  play(() => {
    convoy = new_convoy()
    (cab, office) = (anns_scorecard(convoy), convoy.dee.open_tab(convoy.address()))
    cab.click("5 stars for shade at Ingomar")
    cab.click("1 star for showers at Glendambo")
    expect cab.count(css(".lit")) == 6
    expect cab.attribute("5 stars for shade at Ingomar", "aria-pressed") == "true"
    expect convoy.run().tallies[2].shade.stars == 5 and convoy.run().tallies[1].showers.stars == 1
    expect cab.texts(css(".scorecard li:nth-child(3) .row > *")) == ["5h from the start", "Stop 2"]
    expect drawn_stops(cab) == ["Pimba", "Ingomar"]
    expect becomes_true(15s, () => drawn_stops(office) == ["Pimba", "Ingomar"])
    expect cab.is_visible("Your scores") and not office.is_visible("Your scores")
  })
}

test "a driver is told, above the first stop, that their stars may be worked out" {
  play(() => {
    shown = anns_scorecard(new_convoy()).texts(css("[role=tabpanel] :is(p, h3)"))
    warning = "Your stars aren't shown with your name, but dispatchers and other drivers may be able to work them out from the totals."
    [_instructions, below_those, first_stop, ..] = shown else never
    expect below_those == warning and first_stop == "Pimba"
  })
}

test "pressing the same star again takes it back, even before the first press has arrived" {
  play(() => {
    convoy = new_convoy()
    tab = anns_scorecard(convoy)
    tab.set_network(each(:ok, :late_request(5s), :lost_reply(1)))
    tab.click("5 stars for food at Pimba")
    expect tab.count(css(".lit")) == 5
    tab.click("5 stars for food at Pimba")
    wait(45s)
    expect tab.count(css(".lit")) == 0 and convoy.points()[0] == 0
  })
}

test "with no signal, the stars go back and the driver is told" {
  play(() => {
    tab = anns_scorecard(new_convoy())
    tab.set_network(:offline)
    tab.click("4 stars for food at Pimba")
    wait(1m)
    expect tab.count(css(".lit")) == 0 and tab.has_text(css("body"), "The server can't be reached")
  })
}

test "stars that arrive after the plan is posted are refused, and the scorecard locks" {
  play(() => {
    convoy = new_convoy()
    tab = anns_scorecard(convoy)
    tab.set_network(:late_request(2s))
    tab.click("4 stars for food at Pimba")
    convoy.dee.send(convoy.post())
    wait(15s)
    expect tab.has_text(css("body"), "The plan has been posted, so scoring is closed.")
    expect tab.count(css(".lit")) == 0 and tab.is_disabled("4 stars for food at Pimba")
  })
}

test "the table has each stop's averages and points, and sorts by them" {
  play(() => {
    convoy = new_convoy()
    convoy.ann.send(convoy.score(ingomar, :food, 5))
    convoy.bo.send(convoy.score(ingomar, :food, 4))
    convoy.bo.send(convoy.score(ingomar, :shade, 2))
    convoy.bo.send(convoy.score(glendambo, :showers, 1))
    tab = convoy.dee.open_tab(convoy.address())
    tab.click("All scores")
    expect tab.texts(css("tbody strong"))
      == ["Pimba", "Glendambo", "Ingomar", "Coober Pedy", "Cadney Park"]
    expect scores_of(tab, "Glendambo")
      == ["Glendambo", "", "3h 20m", "–", "1.0", "–", "1 of 2", "−2"]
    expect scores_of(tab, "Ingomar")
      == ["Ingomar", "Stop 2", "5h", "4.5", "–", "2.0", "2 of 2", "+2"]
    tab.click(css("th button", text: "Points"))
    expect tab.texts(css("tbody .points")) == ["−2", "0", "0", "0", "+2"]
  })
}

test "the table's points are in view, from a phone to a desk" {
  set_time_limit(120s)
  play(() => {
    convoy = new_convoy()
    tab = convoy.dee.open_tab(convoy.address())
    tab.click("All scores")
    for width in [1_280, 1_100, 1_024, 900, 850, 800, 770, 390] {
      tab.resize(width, 900)
      points = tab.bounding_boxes(css("tbody .points"))[0]
      expect points.x + points.width <= F64(width)
    }
  })
}

test "the table has every stop of the longest route" {
  set_time_limit(120s)
  play(() => {
    convoy = new_convoy(fuel_run(roadhouses(60, most_stops: 3)))
    tab = convoy.dee.open_tab(convoy.address())
    tab.click("All scores")
    expect tab.count(css("tbody strong")) == 60
    tab.click(css("th button", text: "Points"))
    expect tab.count(css("tbody strong")) == 60
  })
}

test "a road with no stops has nothing to score, and no reminder to score it" {
  play(() => {
    convoy = new_convoy(fuel_run(Route { ..stuart_highway(), stops: [], final_minutes: 200 }))
    tab = anns_scorecard(convoy)
    expect tab.is_visible("This route has no stops to score.")
    tab.click("All scores")
    expect tab.is_visible("This route has no stops.")
    tab.click("Runs")
    expect tab.texts(css(".facts")) == ["3h 20m · 0 stops · 0 of 2 drivers scored"]
    expect tab.count(css(".reminder")) == 0
  })
}
