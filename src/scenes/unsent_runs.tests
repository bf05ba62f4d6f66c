// A dispatcher leaves the form for a new run before sending it.
import calls { Edit }
import test_tabs
import server/scenarios
import ../account { signed_in }
import ../fixtures { coober_pedy, fuel_run, glendambo, quick_convoy, stuart_highway, timed }
import ../main { play }
import ../overviews
import ../runs
import ./helpers/absence { Absence, leave_and_come_back, resume_draft }
import ./helpers/run_form { fill_in }

with scenarios, test_tabs

test "a new run's stops outlast a reload" {
  play(() => {
    tab = signed_in("admin").open_tab("/runs/new")
    fill_in(tab)
    tab.reload()
    expect tab.value("Name") == "Cattle run" and tab.value("Stop 2") == "Adelaide River"
  })
}

test "a new run's daily limit comes back, even if its timetable was switched off and on" {
  play(() => {
    route = timed(360, 2, [glendambo, coober_pedy], stuart_highway(most_stops: 5))
    convoy = quick_convoy(fuel_run(route))
    tab = convoy.dee.open_tab(convoy.copy_address())
    tab.type("Most driving in a day", "300")
    for _ in 0..2 { tab.click("Timetable") }
    leave_and_come_back(tab, each(:reloading, :going_back))
    expect tab.value("Most driving in a day") == "300"
  })
}

test "the run that's created is the one that was typed, however the form was left meanwhile" {
  set_time_limit(120s)
  play(() => {
    admin = signed_in("admin")
    earlier = admin.send(Server.runs.create(fuel_run()))
    first_tab = admin.open_tab("/runs/new?from={earlier}")
    first_tab.type("Leaves on", "2027-03-11")
    first_tab.type("Minutes to stop 1", "100")
    first_tab.type("Minutes to stop 2", "100")
    changes_rows = each(false, true)
    if changes_rows {
      first_tab.click("Remove stop 4")
      first_tab.click("Add a stop")
      first_tab.type("Stop 5", "Rest area")
      first_tab.type("Minutes to stop 5", "25")
    }

    // None of a later edit to the run that it was copied from may get into it.
    if each(false, true) {
      var route = stuart_highway()
      route.stops[1].minutes -= 20
      route.stops[2].minutes += 20
      _ = admin.send(Server.runs.update(earlier, Edit.of(fuel_run(), fuel_run(route))))
    }

    tab = resume_draft(first_tab, Absence.all[each(0..Absence.all.size)], admin)
    tab.click("Create run")

    created = copy admin.send(Server.overviews.current()).last() else never
    expect "{created.details.date}" == "2027-03-11"
    expect created.details.route.stops.map(stop => Int(stop.minutes))
      == if changes_rows { [100, 100, 100, 180, 25] } else { [100, 100, 100, 80, 100] }
  })
}

test "the form starts afresh once its run is created or canceled" {
  play(() => {
    admin = signed_in("admin")
    address = "/runs/new?from={admin.send(Server.runs.create(fuel_run()))}"
    tab = admin.open_tab(address)
    tab.type("Leaves on", "2027-03-11")
    tab.click("Remove stop 1")
    tab.click(each("Create run", "Cancel"))
    tab.visit(address)
    expect tab.value("Leaves on") == "" and tab.value("Stop 1") == "Pimba"
  })
}
