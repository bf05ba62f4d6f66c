// What a run's screen shows of its nights and times. Each expected figure was worked out by hand.
import calls { Edit }
import test_tabs { BrowserTab, css, open_blank_tab }
import time
import server/scenarios { kill, start }
import ../../share/route { Route, Timetable }
import ../crew
import ../fixtures {
  Convoy, coober_pedy, darwin_convoy, fuel_run, glendambo, ingomar, new_convoy, quick_convoy,
  stuart_highway, timed,
}
import ../main { play }
import ../runs
import ../state { Details }
import ./helpers/run_form { edit_form }
import ./helpers/run_page { figure, points_in, put_on_paper, timetable_in }

with scenarios, test_tabs

fn opened(details: Details, liked: [Int] = []) -> BrowserTab {
  convoy = quick_convoy(details)
  convoy.like(liked)
  convoy.dee.open_tab(convoy.address())
}

fn leaving_at(hour: Int, minute: Int, details: Details) -> Details {
  Details { ..details, leaves_at: time.TimeOfDay.of(hour, minute, 0) else never }
}

test "a run that's exactly one day's driving has times and no nights" {
  play(() => {
    tab = opened(fuel_run(timed(540, 0, [])))
    expect timetable_in(tab) == """
      Day 1 9h of driving
      Port Augusta | Leave Thu 4 Mar, 5:30 am
      Glendambo | Arrive 8:50 am | Leave 9:20 am
      Coober Pedy | Arrive 12:20 pm | Leave 12:50 pm
      Marla | Arrive 3:30 pm
      """
    expect tab.is_visible(
      "All times are on Port Augusta's clock as it reads at departure, ignoring state borders and daylight saving."
    )
  })
}

const night_at_ingomar = """
  Day 1 5h of driving
  Port Augusta | Leave Thu 4 Mar, 5:30 am
  Glendambo | Arrive 8:50 am | Leave 9:20 am
  Ingomar | Arrive 11:00 am | Night 1
  Day 2 4h of driving
  Ingomar | Leave Fri 5 Mar, 5:30 am | after 18h 30m of rest
  Coober Pedy | Arrive 6:50 am | Leave 7:20 am
  Marla | Arrive 10:00 am
  """

test "the itinerary is grouped by day, and a night is one of the plan's stops" {
  play(() => {
    tab = opened(fuel_run(timed(360, 1, [ingomar])), [glendambo, coober_pedy])
    expect timetable_in(tab) == night_at_ingomar and points_in(tab) == "+4"
    expect tab.texts(css(".pin:not(.terminal)")) == ["1", "2", "2", "3"]
    expect tab.texts(css(".drive strong")) == ["3h 20m", "1h 40m", "1h 20m", "2h 40m"]
  })
}

test "a liked stop is passed when the night needs its place" {
  play(() => {
    route = timed(360, 1, [ingomar], stuart_highway(most_stops: 2))
    tab = opened(fuel_run(route), [glendambo, coober_pedy])
    expect points_in(tab) == "+2" and timetable_in(tab) == """
      Day 1 5h of driving
      Port Augusta | Leave Thu 4 Mar, 5:30 am
      Glendambo | Arrive 8:50 am | Leave 9:20 am
      Ingomar | Arrive 11:00 am | Night 1
      Day 2 4h of driving
      Ingomar | Leave Fri 5 Mar, 5:30 am | after 18h 30m of rest
      Marla | Arrive 9:30 am
      """
  })
}

test "a long rest puts off the next day" {
  play(() => {
    tab = opened(fuel_run(timed(360, 1, [ingomar], shortest_rest: 1_200)), [glendambo, coober_pedy])
    expect timetable_in(tab) == """
      Day 1 5h of driving
      Port Augusta | Leave Thu 4 Mar, 5:30 am
      Glendambo | Arrive 8:50 am | Leave 9:20 am
      Ingomar | Arrive 11:00 am | Night 1
      Day 2 4h of driving
      Ingomar | Leave Fri 5 Mar, 7:00 am | after 20h of rest
      Coober Pedy | Arrive 8:20 am | Leave 8:50 am
      Marla | Arrive 11:30 am
      """
  })
}

test "a day can run past midnight, and the date is given wherever it changes" {
  play(() => {
    tab = opened(leaving_at(22, 0, fuel_run(timed(360, 1, [ingomar]))), [glendambo, coober_pedy])
    expect timetable_in(tab) == """
      Day 1 5h of driving
      Port Augusta | Leave Thu 4 Mar, 10:00 pm
      Glendambo | Arrive Fri 5 Mar, 1:20 am | Leave 1:50 am
      Ingomar | Arrive 3:30 am | Night 1
      Day 2 4h of driving
      Ingomar | Leave Fri 5 Mar, 10:00 pm | after 18h 30m of rest
      Coober Pedy | Arrive 11:20 pm | Leave 11:50 pm
      Marla | Arrive Sat 6 Mar, 2:30 am
      """
  })
}

test "a break can end at midnight, even the last of a year or of the calendar" {
  play(() => {
    (date, leaves) =
      each(("2027-12-31", "Sat 1 Jan, 12:00 am"), ("9999-12-31", "1 day after leaving, 12:00 am"))
    tab = opened(leaving_at(20, 10, fuel_run(timed(540, 0, []), date)))
    [_day, _start, first_break, ..] = timetable_in(tab).lines() else never
    expect first_break == "Glendambo | Arrive 11:30 pm | Leave {leaves}"
  })
}

test "neither the end of daylight saving nor the reader's time zone moves a time" {
  play(() => {
    convoy = quick_convoy(fuel_run(timed(360, 1, [ingomar]), "2027-04-03"))
    convoy.like([glendambo, coober_pedy])
    _ = convoy.dee.open_tab("/", browser: "office")
    tab = open_blank_tab(browser: "office")
    tab.set_time_zone(each("Australia/Adelaide", "America/Los_Angeles"))
    tab.visit(convoy.address())
    expect timetable_in(tab)
      == night_at_ingomar.replace("Thu 4 Mar", "Sat 3 Apr").replace("Fri 5 Mar", "Sun 4 Apr")
  })
}

test "the convoy sleeps at the last stop with a bed that it can reach" {
  play(() => {
    (longest_day, lines) = each(
      (
        380,
        """
          Day 1 6h 20m of driving
          Port Augusta | Leave Thu 4 Mar, 5:30 am
          Glendambo | Arrive 8:50 am | Leave 9:20 am
          Coober Pedy | Arrive 12:20 pm | Night 1
          Day 2 2h 40m of driving
          Coober Pedy | Leave Fri 5 Mar, 5:30 am | after 17h 10m of rest
          Marla | Arrive 8:10 am
          """,
      ),
      (
        379,
        """
          Day 1 3h 20m of driving
          Port Augusta | Leave Thu 4 Mar, 5:30 am
          Glendambo | Arrive 8:50 am | Night 1
          Day 2 5h 40m of driving
          Glendambo | Leave Fri 5 Mar, 5:30 am | after 20h 40m of rest
          Coober Pedy | Arrive 8:30 am | Leave 9:00 am
          Marla | Arrive 11:40 am
          """,
      ),
    )
    tab = opened(fuel_run(timed(longest_day, 2, [glendambo, coober_pedy])))
    expect timetable_in(tab) == lines
  })
}

test "points come before nights, and nights before stops" {
  play(() => {
    (most_stops, most_nights, places, points, last_day) = each(
      (3, 2, "Pimba, Ingomar, Ingomar, Coober Pedy", "+2", "Fri 5 Mar"),
      (2, 2, "Glendambo, Glendambo, Coober Pedy, Coober Pedy", "+2", "Sat 6 Mar"),
      (2, 1, "Pimba, Ingomar, Ingomar", "0", "Fri 5 Mar"),
    )
    route =
      timed(300, most_nights, [glendambo, ingomar, coober_pedy], stuart_highway(240, most_stops))
    tab = opened(fuel_run(route), [coober_pedy])

    // A night's place ends one day and begins the next.
    expect tab.texts(css(".halt h3")).join(", ") == "Port Augusta, {places}, Marla"
    expect points_in(tab) == points and timetable_in(tab).contains("Leave {last_day}, 5:30 am")
    if last_day == "Sat 6 Mar" { expect timetable_in(tab).ends_with("Marla | Arrive 8:10 am") }
  })
}

test "the road to Darwin is driven in three days" {
  play(() => {
    convoy = darwin_convoy()
    tab = convoy.dee.open_tab(convoy.address())
    expect points_in(tab) == "+14" and timetable_in(tab) == """
      Day 1 8h 35m of driving
      Port Augusta | Leave Thu 4 Mar, 5:30 am
      Glendambo | Arrive 8:40 am | Leave 9:10 am
      Coober Pedy | Arrive 12:00 pm | Leave 12:30 pm
      Marla | Arrive 3:05 pm | Night 1
      Day 2 10h 44m of driving
      Marla | Leave Fri 5 Mar, 5:30 am | after 14h 25m of rest
      Kulgera | Arrive 7:30 am | Leave 8:00 am
      Aileron | Arrive 12:34 pm | Leave 1:04 pm
      Tennant Creek | Arrive 5:14 pm | Night 2
      Day 3 11h 6m of driving
      Tennant Creek | Leave Sat 6 Mar, 5:30 am | after 12h 16m of rest
      Dunmarra | Arrive 9:27 am | Leave 9:57 am
      Mataranka | Arrive 12:19 pm | Leave 12:49 pm
      Darwin | Arrive 5:36 pm
      """
  })
}

test "each place has its name on one line and its times below, on a phone, on paper or at a desk" {
  set_time_limit(120s)
  play(() => {
    convoy = darwin_convoy()
    tab = convoy.dee.open_tab(convoy.address())
    for width in [320, 700, 1_280] {
      tab.resize(width, 800)
      tab.set_printing(width == 700)
      times = tab.bounding_boxes(css(".times"))
      for i, name in tab.bounding_boxes(css(".halt h3")) {
        expect name.height < 30.0 and name.y + name.height <= times[i].y
      }

      expect not tab.overflows_horizontally(css("html"))
    }
  })
}

// ## Away from the itinerary

test "the figures, the card and the dialog for posting give the nights and the arrival" {
  play(() => {
    (route, figures, summary, timing) = each(
      (
        timed(360, 2, [ingomar]),
        "1, of 2 allowed, 10:00 am, Fri 5 Mar",
        "Port Augusta to Marla, stopping at Glendambo · Ingomar (night) · Coober Pedy.",
        "Arrives Fri 5 Mar, 10:00 am, with 1 night",
      ),
      (
        timed(540, 0, []),
        "0, of 0 allowed, 3:30 pm, Thu 4 Mar",
        "Port Augusta to Marla, stopping at Glendambo · Coober Pedy.",
        "Arrives Thu 4 Mar, 3:30 pm, with no nights",
      ),
    )
    tab = opened(fuel_run(route), [glendambo, coober_pedy])
    expect tab.texts(css(".stats dt"))
      == ["Stops", "Longest leg", "Driving", "Points", "Nights", "Arrives"]
    expect (figure(tab, "Nights") + figure(tab, "Arrives")).join(", ") == figures
    tab.click("Post plan")
    expect tab.is_visible(summary) and tab.is_visible("{timing}.")
    tab.click("Post for the convoy")
    tab.click("Runs")
    expect tab.texts(css(".timing")) == [timing]
  })
}

test "a driver's scores mark the stops with “Can sleep here”, but only while the timetable is on" {
  play(() => {
    route = timed(360, 1, [glendambo, ingomar])
    is_on = each(true, false)
    convoy = quick_convoy(fuel_run(if is_on { route } else { Route { ..route, timetable: none } }))
    tab = convoy.ann.open_tab(convoy.address())
    expect tab.texts(css(".scorecard li")).map(row => row.contains("Can sleep here"))
      == [false, is_on, is_on, false, false]
  })
}

// ## Once it's posted

fn posted_with_a_night() -> Convoy {
  convoy = new_convoy(fuel_run(timed(360, 1, [ingomar])))
  convoy.like([glendambo, coober_pedy])
  convoy.dee.send(convoy.post())
  convoy
}

test "a posted run's break, switch and “Can sleep here” can't be changed" {
  play(() => {
    convoy = posted_with_a_night()
    before = copy convoy.run().details
    timetable = before.route.timetable else never
    for route in [
      Route { ..before.route, timetable: Timetable { ..timetable, break_minutes: 45 } },
      Route { ..before.route, timetable: none },
      timed(360, 1, [glendambo, ingomar]),
    ] {
      expect convoy.dee.send(
        Server.runs.update(convoy.id, Edit.of(before, fuel_run(route)))
      ) fails e and e.message.contains("Withdraw the plan first")
    }
  })
}

test "a posted plan's night and times outlast its scores and a restart, on screen and on paper" {
  set_time_limit(120s)
  play(() => {
    convoy = posted_with_a_night()
    convoy.dee.send(Server.crew.take_off(convoy.id, convoy.ann_id))
    kill()
    start([])
    tab = convoy.bo.open_tab(convoy.address())
    expect timetable_in(tab) == night_at_ingomar and points_in(tab) == "0"

    tab.click("Your scores")
    put_on_paper(tab)
    expect timetable_in(tab) == night_at_ingomar and tab.is_visible(css(".clock-note"))
  })
}

test "with the timetable off again there are no nights or times, and “Can sleep here” is kept" {
  play(() => {
    convoy = posted_with_a_night()
    convoy.dee.send(convoy.withdraw())
    tab = edit_form(convoy)
    tab.click("Timetable")
    tab.click("Save")
    expect timetable_in(tab).lines() == ["Port Augusta", "Glendambo", "Coober Pedy", "Marla"]
    expect tab.count(css(".stats dt")) == 4 and tab.count(css(".clock-note, .night")) == 0

    tab.click("Edit")
    tab.click("Timetable")
    expect tab.is_checked("Can sleep here, at stop 3")
  })
}
