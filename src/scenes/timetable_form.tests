// A dispatcher turns on a run's timetable, and ticks the stops where the convoy can sleep.
import test_tabs { BrowserTab, css }
import server/scenarios
import ../account { signed_in }
import ../fixtures { fuel_run, ingomar, pimba, quick_convoy, stuart_highway, timed }
import ../main { play }
import ./helpers/run_form { edit_form, run_again, tick, ticked }

with scenarios, test_tabs

const fields: List<Text> = [
  "Minutes at a break",
  "Most driving in a day",
  "Shortest night's rest",
  "Most nights",
]

fn turn_on(tab: BrowserTab) {
  tab.click("Timetable")
  for i, typed in ["30", "360", "420", "1"] { tab.type(fields[i], typed) }
}

test "the timetable starts off, and a new row starts without “Can sleep here”" {
  play(() => {
    tab = signed_in("admin").open_tab("/runs/new")
    tab.click("Add a stop")
    expect not tab.is_checked("Timetable") and not tab.is_checked(tick(:can_sleep, 1))
    expect fields.all(field => not tab.is_visible(field))
  })
}

test "a timetable and “Can sleep here” are previewed, and saved as they were entered" {
  play(() => {
    convoy = quick_convoy()
    tab = edit_form(convoy)
    turn_on(tab)
    expect tab.is_visible("No plan fits")
    tab.click(tick(:can_sleep, 3))
    expect tab.has_text(css(".landscape"), "can be done with 2 stops, with 1 night. The drivers'")
    tab.click("Save")
    expect convoy.run().details.route == timed(360, 1, [ingomar])
  })
}

test "each of the four fields is required, and has its limits" {
  set_time_limit(120s)
  play(() => {
    convoy = quick_convoy()
    tab = edit_form(convoy)
    turn_on(tab)
    for field in fields {
      (mistakes, message, largest) = if field == "Most nights" {
        (["-1", "7"], "Enter a number from 0 to 6.", "6")
      } else {
        (["0", "1,441"], "Enter from 1 to 1,440 minutes.", "1,440")
      }

      tab.type(field, "")
      tab.click("Save")
      expect tab.is_focused(field)
      for typed in mistakes {
        tab.type(field, typed)
        tab.click("Save")
        expect tab.is_visible(message)
      }

      expect convoy.run().details.route == stuart_highway()
      tab.type(field, largest)
    }

    tab.click("Save")
    expect convoy.run().details.route.most_nights() == 6
  })
}

test "a mistake in a timetable that's been switched off doesn't stop the form" {
  play(() => {
    convoy = quick_convoy(fuel_run(timed(360, 1, [ingomar])))
    tab = edit_form(convoy)
    tab.type("Most nights", each("", "7"))
    tab.click("Timetable")
    tab.click("Save")
    expect tab.address() == convoy.address() and convoy.run().details.route.timetable is none
  })
}

test "“Can sleep here” stays with its stop as rows come and go, until it's called a different place" {
  play(() => {
    convoy = quick_convoy(fuel_run(timed(360, 1, [pimba, ingomar])))
    tab = edit_form(convoy)
    tab.click("Add a stop before stop 3")
    expect ticked(tab, :can_sleep) == [1, 4]
    for number in [3, 1] { tab.click("Remove stop {number}") }
    tab.type("Stop 2", "Bon Bon")
    expect ticked(tab, :can_sleep) == [2]

    tab.click("It's a different place")
    expect ticked(tab, :can_sleep) == []
    tab.click("Save")
    expect convoy.run().details.route.stops.map(stop => stop.can_sleep) == List.filled(4, false)
  })
}

test "running a route again copies its timetable and “Can sleep here”" {
  play(() => {
    convoy = quick_convoy(fuel_run(timed(360, 1, [ingomar])))
    convoy.dee.send(convoy.post())
    tab = run_again(convoy)
    expect fields.map(field => tab.value(field)) == ["30", "360", "420", "1"]
      and ticked(tab, :can_sleep) == [3]
    tab.type("Leaves on", "2027-03-11")
    tab.click("Create run")
    expect convoy.later_run().details.route == timed(360, 1, [ingomar])
  })
}

test "a timetable that's been typed outlasts a reload" {
  play(() => {
    convoy = quick_convoy()
    tab = convoy.dee.open_tab(each(convoy.copy_address(), convoy.edit_address()))
    turn_on(tab)
    tab.click(tick(:can_sleep, 3))
    tab.reload()
    expect fields.map(field => tab.value(field)) == ["30", "360", "420", "1"]
      and ticked(tab, :can_sleep) == [3]
  })
}
