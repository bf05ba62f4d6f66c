// A dispatcher leaves the form for a new run before sending it.
import calls { Edit }
import test_tabs
import server/scenarios
import ../account { signed_in }
import ../fixtures { fuel_run, stuart_highway }
import ../main { play }
import ../overviews
import ../runs
import ./helpers/absence { Absence, resume_draft }

with scenarios, test_tabs

test "the run that's created is the one that was typed, however the form was left meanwhile" {
  set_time_limit(120s)
  play(() => {
    admin = signed_in("admin")
    earlier = admin.send(Server.runs.create(fuel_run()))
    first_tab = admin.open_tab("/runs/new?from={earlier}")
    first_tab.type("Leaves on", "2027-03-11")
    first_tab.type("Minutes to stop 1", "100")
    first_tab.type("Minutes to stop 2", "100")
    changes_rows = each(false, true)
    if changes_rows {
      first_tab.click("Remove stop 4")
      first_tab.click("Add a stop")
      first_tab.type("Stop 5", "Rest area")
      first_tab.type("Minutes to stop 5", "25")
    }

    // None of a later edit to the run that it was copied from may get into it.
    if each(false, true) {
      var route = stuart_highway()
      route.stops[1].minutes -= 20
      route.stops[2].minutes += 20
      _ = admin.send(Server.runs.update(earlier, Edit.of(fuel_run(), fuel_run(route))))
    }

    tab = resume_draft(first_tab, Absence.all[each(0..Absence.all.size)], admin)
    tab.click("Create run")

    created = copy admin.send(Server.overviews.current()).last() else never
    expect "{created.details.date}" == "2027-03-11"
    expect created.details.route.stops.map(stop => Int(stop.minutes))
      == if changes_rows { [100, 100, 100, 180, 25] } else { [100, 100, 100, 80, 100] }
  })
}

test "the form starts afresh once its run is created or canceled" {
  play(() => {
    admin = signed_in("admin")
    address = "/runs/new?from={admin.send(Server.runs.create(fuel_run()))}"
    tab = admin.open_tab(address)
    tab.type("Leaves on", "2027-03-11")
    tab.click("Remove stop 1")
    tab.click(each("Create run", "Cancel"))
    tab.visit(address)
    expect tab.value("Leaves on") == "" and tab.value("Stop 1") == "Pimba"
  })
}
