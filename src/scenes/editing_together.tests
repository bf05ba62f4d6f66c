// Two dispatchers edit one run. A stop's minutes are from the place before it, so a road that was
// pieced together from both of their edits could be shorter than the real one.
import test_tabs { BrowserTab, css }
import server/scenarios { wait }
import ../fixtures { day, new_convoy, quick_convoy, stuart_highway, fuel_run, ingomar, timed }
import ../main { play }
import ./helpers/absence { ReloadOrBack, come_back, leave }
import ./helpers/run_form { edit_form, tick, two_edit_forms }

with scenarios, test_tabs

const warning = "Someone else has changed the road"

type StopNumber = Int where 1 <= it <= 5

// Each of these leaves the road 540 minutes long.
pub type RoadEdit =
  | remove(StopNumber)
  | add_before(StopNumber)
  | add_last
  | bring_forward(StopNumber)
  | rename(StopNumber)
  | make_different_place(StopNumber)
  | can_sleep(StopNumber)
  | must_stop(StopNumber)
  | change_start
  | change_finish

fn make_edit(tab: BrowserTab, road_edit: RoadEdit) {
  match road_edit {
    :remove(number) => tab.click("Remove stop {number}")
    :add_before(number) => {
      tab.click("Add a stop before stop {number}")
      split_stretch(tab, number, "Minutes to stop {number + 1}")
    }
    :add_last => {
      tab.click("Add a stop")
      split_stretch(tab, 6, "Minutes to the finish")
    }
    :bring_forward(number) => {
      next = if number == 5 { "the finish" } else { "stop {number + 1}" }
      add_minutes(tab, "Minutes to stop {number}", -20)
      add_minutes(tab, "Minutes to {next}", 20)
    }
    :rename(number) => tab.type("Stop {number}", "Woomera")
    :make_different_place(number) => {
      tab.type("Stop {number}", "Woomera")
      tab.click("It's a different place")
    }
    :can_sleep(number) => tab.click(tick(:can_sleep, number))
    :must_stop(number) => tab.click(tick(:must_stop, number))
    :change_start => tab.type("Start", "Whyalla")
    :change_finish => tab.type("Finish", "Oodnadatta")
  }
}

fn split_stretch(tab: BrowserTab, new_stop: Int, next_field: Str) {
  tab.type("Stop {new_stop}", "Rest area")
  tab.type("Minutes to stop {new_stop}", "25")
  add_minutes(tab, next_field, -25)
}

fn add_minutes(tab: BrowserTab, field: Str, extra: Int) {
  tab.type(field, "{(tab.value(field).to_int() else never) + extra}")
}

// Saves in any way that the form offers.
fn insist(tab: BrowserTab) {
  for _ in 0..3 {
    if tab.is_visible("Keep mine") { tab.click("Keep mine") }
    if tab.is_visible("Save") { tab.click("Save") }
  }
}

// With no absence, the second dispatcher's form stays open while the first one saves.
test "no part of an edit that began from an earlier road gets into the saved one" (
  earlier: RoadEdit,
  later: RoadEdit,
  absence: ReloadOrBack?,
) {
  set_time_limit(120s)
  play(() => {
    convoy = quick_convoy()
    (first, second) = two_edit_forms(convoy)
    make_edit(first, earlier)
    make_edit(second, later)
    if absence is some(way) { leave(second, way) }
    first.click("Save")
    saved = copy convoy.run().details.route
    expect saved != stuart_highway()

    if absence is some(way) { come_back(second, way) }
    insist(second)
    expect convoy.run().details.route == saved
    if second.is_visible(warning) { second.click("Use their road") }
    insist(second)
    expect convoy.run().details.route == saved and second.address() == convoy.address()
  })
}

test "two edits to the stops are never merged, so the road stays as long as it was" {
  set_time_limit(120s)
  play(() => {
    convoy = new_convoy()
    (first, second) = two_edit_forms(convoy)
    edits: (RoadEdit, RoadEdit) = each(
      (:remove(1), :remove(2)),
      (:remove(2), :remove(1)),
      (:remove(5), :remove(4)),
      (:add_before(3), :remove(2)),
      (:remove(2), :add_before(3)),
      (:add_last, :remove(1)),
    )
    make_edit(first, edits.0)
    make_edit(second, edits.1)
    first.click("Save")
    saved = copy convoy.run().details.route
    wait(each(0s, 20s))  // The second form may or may not have heard yet.

    insist(second)
    expect convoy.run().details.route.total_minutes() == 540
    expect convoy.run().details.route == saved and second.is_visible(warning)

    second.click("Use their road")
    make_edit(second, edits.1)
    second.click("Save")
    expect convoy.run().details.route != saved
    expect convoy.run().details.route.total_minutes() == 540
  })
}

test "minutes that were typed before a reload aren't mixed with someone else's stops" {
  play(() => {
    convoy = new_convoy()
    (first, second) = two_edit_forms(convoy)
    second.type("Leaves on", "2027-03-09")
    second.type("Minutes to stop 1", "100")
    second.type("Minutes to stop 2", "100")
    first.click("Remove stop 2")
    first.click("Save")
    second.reload()
    expect second.value("Minutes to stop 1") == "120" and second.value("Minutes to stop 2") == "180"
    expect second.texts(css("#notices"))[0].contains("You had typed: “100 100”")
    expect second.value("Leaves on") == "2027-03-09"
  })
}

test "a new start isn't left with the minutes from the old one" {
  play(() => {
    convoy = new_convoy()
    (first, second) = two_edit_forms(convoy)
    second.type("Start", "Adelaide")
    second.type("Minutes to stop 1", "330")
    first.click("Remove stop 4")
    first.click("Save")
    wait(20s)
    second.click("Use their road")
    expect second.value("Minutes to stop 1") == "120" and second.value("Start") == "Port Augusta"
  })
}

test "taking someone else's stops keeps the rest of what was typed" {
  play(() => {
    convoy = new_convoy()
    (first, second) = two_edit_forms(convoy)
    second.type("Leaves on", "2027-03-09")
    second.click("Remove stop 2")
    first.click("Remove stop 1")
    first.click("Save")
    wait(20s)
    expect second.value("Stop 1") == "Pimba" and second.value("Stop 2") == "Ingomar"

    second.click("Use their road")
    expect second.value("Stop 1") == "Glendambo" and not second.is_visible(warning)
    expect second.value("Leaves on") == "2027-03-09"
  })
}

test "an edit to the stops is merged with one to the date and the limits, in either order" {
  play(() => {
    convoy = new_convoy()
    (road, schedule) = two_edit_forms(convoy)
    road.click("Remove stop 1")
    schedule.type("Leaves on", "2027-03-09")
    schedule.type("Most stops", "4")
    (first, second) = each((road, schedule), (schedule, road))
    first.click("Save")
    wait(20s)
    expect not second.is_visible(warning)
    second.click("Save")  // The form stops this press, to point out what has changed.
    second.click("Save")

    details = copy convoy.run().details
    expect details.route.stops.map(stop => Int(stop.minutes)) == [200, 100, 80, 100]
    expect details.date == day("2027-03-09") and details.route.most_stops == 4
  })
}

test "a dispatcher's own edit isn't taken for someone else's, if its reply is lost" {
  play(() => {
    convoy = new_convoy()
    tab = edit_form(convoy)
    tab.click("Remove stop 1")
    tab.set_network(:lost_reply(1))
    tab.click("Save")
    for _ in 0..45 {
      expect not tab.is_visible(warning)
      wait(1s)
    }

    expect tab.address() == convoy.address() and convoy.run().details.route.stops.size == 4
  })
}

// ## Ticks and the timetable

test "neither tick is merged with new minutes or another tick, so the second takes the other's road" {
  set_time_limit(120s)
  play(() => {
    convoy = quick_convoy(fuel_run(timed(360, 1, [ingomar])))
    (first, second) = two_edit_forms(convoy)
    edits: (RoadEdit, RoadEdit) = each(
      (:can_sleep(1), :bring_forward(1)),
      (:bring_forward(1), :can_sleep(1)),
      (:can_sleep(3), :can_sleep(1)),
      (:must_stop(1), :bring_forward(1)),
      (:bring_forward(1), :must_stop(1)),
      (:can_sleep(1), :must_stop(1)),
    )
    make_edit(first, edits.0)
    make_edit(second, edits.1)
    first.click("Save")
    saved = copy convoy.run().details.route
    is_reloaded = each(false, true)
    if is_reloaded { second.reload() }

    insist(second)
    expect convoy.run().details.route == saved and second.is_visible(warning) != is_reloaded
    if is_reloaded { return }
    second.click("Use their road")
    expect second.is_checked("Can sleep here, at stop 1") == saved.stops[0].can_sleep
    expect second.is_checked("Can sleep here, at stop 3") == saved.stops[2].can_sleep
    expect second.is_checked("Must stop, at stop 1") == saved.stops[0].must_stop
  })
}

test "edits to the timetable's fields are merged with each other, and with “Can sleep here”" {
  play(() => {
    convoy = quick_convoy(fuel_run(timed(360, 1, [])))
    (one, other) = two_edit_forms(convoy)
    one.type("Most driving in a day", "400")
    other.type("Most nights", "2")
    make_edit(other, :can_sleep(3))
    (first, second) = each((one, other), (other, one))
    first.click("Save")
    wait(20s)
    for _ in 0..2 { second.click("Save") }  // The first press only points out what has changed.
    expect convoy.run().details.route == timed(400, 2, [ingomar])
  })
}

test "switching the timetable off is merged with an edit to the road" {
  play(() => {
    convoy = quick_convoy(fuel_run(timed(360, 1, [])))
    (schedule, road) = two_edit_forms(convoy)
    schedule.click("Timetable")
    make_edit(road, :can_sleep(3))
    (first, second) = each((road, schedule), (schedule, road))
    first.click("Save")
    wait(20s)
    for _ in 0..2 { second.click("Save") }
    route = copy convoy.run().details.route
    expect route.timetable is none and route.stops == timed(360, 1, [ingomar]).stops
  })
}

test "if one switches the timetable off while another changes it, whoever is second is asked" {
  play(() => {
    convoy = quick_convoy(fuel_run(timed(360, 1, [ingomar])))
    (off, changed) = two_edit_forms(convoy)
    off.click("Timetable")
    changed.type("Most nights", "3")
    (first, second, nights) = each((off, changed, 3), (changed, off, 0))
    first.click("Save")
    wait(20s)
    second.click("Save")
    expect second.is_visible("Keep mine")
    insist(second)
    expect convoy.run().details.route.most_nights() == nights
  })
}
