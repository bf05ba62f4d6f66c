// What a run's screen shows of the stops where the convoy must pull in. Each expected figure was
// worked out by hand.
import test_tabs { BrowserTab, css }
import server/scenarios { kill, start }
import ../../share/route { Route, Stop }
import ../../share/scoring { Aspect }
import ../fixtures {
  cadney_park, coober_pedy, fuel_run, glendambo, ingomar, new_convoy, pimba, quick_convoy,
  stopping_at, stuart_highway, timed,
}
import ../main { play }
import ./helpers/run_form { edit_form }
import ./helpers/run_page { drawn_stops, figure, points_in, put_on_paper, timetable_in }

with scenarios, test_tabs

// The names of the rows that are marked.
fn marked(tab: BrowserTab, rows: Str) -> List<Text> { tab.texts(css("{rows}:has(.must-stop) h3")) }

test "the plan pulls in at a must stop, which alone is marked, until its tick is cleared" {
  play(() => {
    convoy = new_convoy(fuel_run(stopping_at([pimba])))
    tab = convoy.ann.open_tab(convoy.address())
    expect drawn_stops(tab) == ["Pimba", "Ingomar"] and marked(tab, ".scorecard li") == ["Pimba"]
    expect tab.texts(css(".scorecard .must-stop")) == ["Must stop"]
    tab.click("Itinerary")
    expect tab.texts(css(".drive strong")) == ["2h", "3h", "4h"]
    expect marked(tab, ".halt") == ["Pimba"] and tab.texts(css(".must-stop")) == ["Must stop"]

    form = edit_form(convoy)
    form.click("Must stop, at stop 1")
    form.click("Save")
    expect drawn_stops(form) == ["Glendambo", "Coober Pedy"] and not form.is_visible("Must stop")
  })
}

test "a must stop that's disliked stays in the plan, and its points count" {
  play(() => {
    convoy = new_convoy(fuel_run(stopping_at([cadney_park])))
    tab = convoy.ann.open_tab(convoy.address())
    for aspect in Aspect.all { tab.click("1 star for {aspect.name} at Cadney Park") }
    expect drawn_stops(tab) == ["Pimba", "Ingomar", "Cadney Park"]
    expect points_in(tab) == "−6"

    convoy.bo.send(convoy.score(coober_pedy, :food, 5))
    tab.reload()
    expect drawn_stops(tab) == ["Glendambo", "Coober Pedy", "Cadney Park"]
    expect points_in(tab) == "−4"
  })
}

test "with the timetable on, a must stop is a break" {
  play(() => {
    route = timed(360, 1, [ingomar], stopping_at([cadney_park]))
    convoy = quick_convoy(fuel_run(route))
    tab = convoy.dee.open_tab(convoy.address())
    expect timetable_in(tab) == """
      Day 1 5h of driving
      Port Augusta | Leave Thu 4 Mar, 5:30 am
      Pimba | Arrive 7:30 am | Leave 8:00 am
      Ingomar | Arrive 11:00 am | Night 1
      Day 2 4h of driving
      Ingomar | Leave Fri 5 Mar, 5:30 am | after 18h 30m of rest
      Cadney Park | Arrive 8:30 am | Leave 9:00 am
      Marla | Arrive 10:00 am
      """
    expect marked(tab, ".halt") == ["Cadney Park"]
  })
}

test "a must stop with a bed is only a night if the day can go no further, and is still marked" {
  play(() => {
    (longest_day, night, arrival) =
      each((380, "Coober Pedy", "8:10 am"), (379, "Glendambo", "11:40 am"))
    route = timed(longest_day, 2, [glendambo, coober_pedy], stopping_at([glendambo]))
    convoy = quick_convoy(fuel_run(route))
    tab = convoy.ann.open_tab(convoy.address())
    expect marked(tab, ".scorecard li") == ["Glendambo"]
    tab.click("Itinerary")
    expect tab.texts(css(".halt:has(.overnight) h3")) == [night]
    expect figure(tab, "Arrives") == [arrival, "Fri 5 Mar"]
    expect marked(tab, ".halt") == ["Glendambo"]
  })
}

test "when the must stops leave too few to spare, the run and its form say so, and it can't be posted" {
  play(() => {
    two_allowed = stopping_at([cadney_park], stuart_highway(most_stops: 2))
    (route, limits) = each(
      (two_allowed, "every leg within 4h"),
      (
        timed(360, 1, [ingomar], two_allowed),
        "every leg within 4h and every day within 6h, with 1 night allowed,",
      ),
    )
    reason = "Pulling in at every “Must stop” and keeping {limits} takes at least 3 stops, and the schedule allows 2."
    convoy = quick_convoy(fuel_run(route))
    tab = convoy.dee.open_tab(convoy.address())
    expect tab.texts(css(".no-plan p")) == [reason] and tab.is_disabled("Post plan")
    expect convoy.dee.send(convoy.post()) fails e and e.message.starts_with("No plan fits")

    tab.click("Edit")
    expect tab.texts(css(".no-plan p")) == [reason]
    tab.click("Must stop, at stop 5")
    expect tab.has_text(css(".landscape"), "can be done with 2 stops")
  })
}

test "a posted plan's must stop is marked after a restart, on screen and on paper" {
  set_time_limit(120s)
  play(() => {
    convoy = new_convoy(fuel_run(stopping_at([pimba])))
    convoy.dee.send(convoy.post())
    kill()
    start([])
    tab = convoy.ann.open_tab(convoy.address())
    expect drawn_stops(tab) == ["Pimba", "Ingomar"] and marked(tab, ".halt") == ["Pimba"]

    tab.click(each("Itinerary", "Your scores"))
    put_on_paper(tab)
    expect tab.is_visible(css(".halt .must-stop")) and marked(tab, ".halt") == ["Pimba"]
  })
}

test "on a phone, the mark fits beside the longest name" {
  set_time_limit(120s)
  play(() => {
    stops = [Stop { id: 1, name: "W".repeat(60), minutes: 30 }]
    route = stopping_at([1], Route { ..stuart_highway(), stops })
    convoy =
      quick_convoy(fuel_run(each(route, timed(30, 1, [1], Route { ..route, final_minutes: 30 }))))
    tab = convoy.ann.open_tab(convoy.address())
    tab.resize(320, 800)
    for (link, rows) in [("Your scores", ".scorecard li"), ("Itinerary", ".halt")] {
      tab.click(link)
      mark = tab.bounding_box(css("{rows} .must-stop"))
      expect not mark.overlaps(tab.bounding_box(css("{rows}:has(.must-stop) h3")))
      expect not tab.overflows_horizontally(css("html"))
    }
  })
}
