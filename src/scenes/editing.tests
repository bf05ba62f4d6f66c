// A dispatcher sets up a run, and changes it.
import test_tabs { BrowserTab, css }
import server/scenarios { becomes_true, wait }
import ../account { signed_in }
import ../fixtures { new_convoy, quick_convoy, stuart_highway }
import ../main { play }
import ../overviews
import ./helpers/run_form { edit_form }

with scenarios, test_tabs

fn fill_in(tab: BrowserTab) {
  tab.type("Name", "Cattle run")
  tab.type("Leaves on", "2027-03-05")
  tab.type("Leaves at (local time)", "06:00")
  tab.type("Longest leg, in minutes", "150")
  tab.type("Most stops", "1")
  tab.type("Start", "Katherine")
  for i, (name, minutes) in [("Pine Creek", "65"), ("Adelaide River", "75")] {
    tab.click("Add a stop")
    tab.type("Stop {i + 1}", name)
    tab.type("Minutes to stop {i + 1}", minutes)
  }

  tab.type("Finish", "Darwin")
  tab.type("Minutes to the finish", "85")
}

test "a new run is previewed as it's typed, and is created once even if the reply is lost" {
  play(() => {
    admin = signed_in("admin")
    tab = admin.open_tab("/runs/new")
    fill_in(tab)
    expect tab.has_text(css(".landscape"), "It's 3h 45m of driving, and can be done with 1 stop.")
    tab.type("Most stops", "0")
    expect tab.is_visible("No plan fits")
    tab.type("Most stops", "1")

    tab.set_network(:lost_reply(1))
    tab.click("Create run")
    wait(45s)
    expect tab.texts(css(".halt h3")) == ["Katherine", "Adelaide River", "Darwin"]
    expect admin.send(Server.overviews.current()).size == 1
  })
}

test "a new run's stops outlast a reload" {
  play(() => {
    tab = signed_in("admin").open_tab("/runs/new")
    fill_in(tab)
    tab.reload()
    expect tab.value("Name") == "Cattle run" and tab.value("Stop 2") == "Adelaide River"
  })
}

test "each mistake is explained, and what was typed stays" {
  play(() => {
    tab = signed_in("admin").open_tab("/runs/new")
    fill_in(tab)
    (field, typed, message) = each(
      ("Minutes to stop 2", "0", "Enter from 1 to 1,440 minutes."),
      ("Stop 1", " ", "Enter a name of up to 60 characters."),
      ("Most stops", "-1", "Enter a number from 0 to 60."),
      ("Leaves on", "2027-02-28", "That day has already passed."),
    )
    tab.type(field, typed)
    tab.click("Create run")
    expect tab.is_visible(message) and tab.value("Stop 2") == "Adelaide River"
  })
}

test "removing stops doesn't shorten the road" {
  play(() => {
    convoy = new_convoy()
    tab = edit_form(convoy)
    tab.click("Remove stop 5")
    tab.click("Remove stop 1")
    expect tab.value("Minutes to stop 1") == "200" and tab.value("Minutes to the finish") == "160"
    tab.click("Save")
    expect tab.address() == convoy.address()
    expect convoy.run().details.route.total_minutes() == 540
  })
}

test "removing stops doesn't shorten the road, even once a stretch is too long to save" {
  play(() => {
    convoy = new_convoy()
    tab = edit_form(convoy)
    tab.type("Minutes to stop 1", "1,400")
    tab.click("Remove stop 1")
    tab.click("Remove stop 1")
    expect tab.value("Minutes to stop 1") == "1580"
    tab.click("Save")
    expect tab.is_visible("Enter from 1 to 1,440 minutes.")
    expect convoy.run().details.route == stuart_highway()
  })
}

test "a removed stop's minutes aren't lost in a new row that's still blank" {
  play(() => {
    convoy = new_convoy()
    tab = edit_form(convoy)
    tab.click("Add a stop before stop 2")
    tab.click(each("Remove stop 1", "Remove stop 2"))
    tab.click("Remove stop 1")
    expect tab.value("Stop 1") == "Glendambo" and tab.value("Minutes to stop 1") == "200"
  })
}

test "a removed stop's minutes aren't lost if they were mistyped" {
  play(() => {
    convoy = new_convoy()
    tab = edit_form(convoy)
    tab.type("Minutes to stop 1", "2h")
    tab.click("Remove stop 1")
    expect tab.value("Minutes to stop 1") == "2h + 80"
    tab.click("Save")
    expect convoy.run().details.route == stuart_highway()
  })
}

test "a removed stop's minutes don't stand in for a stretch that hasn't been entered" {
  play(() => {
    tab = signed_in("admin").open_tab("/runs/new")
    fill_in(tab)
    tab.type("Minutes to the finish", "")
    tab.click("Remove stop 2")
    tab.click("Create run")
    expect tab.address() == "/runs/new" and tab.value("Minutes to the finish") == "75 +"
  })
}

test "a stray minus in a removed stop's minutes doesn't shorten the next stretch" {
  play(() => {
    convoy = new_convoy()
    tab = edit_form(convoy)
    tab.type("Minutes to stop 2", "-80")
    tab.click("Remove stop 2")
    expect tab.value("Minutes to stop 2") == "-80 + 100"
  })
}

// What a field for minutes may hold, and the drive that it stands for.
table Entry | typed: Str | minutes: Int? {
  valid     | "90"       | 90
  too_many  | "1441"     | none
  zero      | "0"        | none
  negative  | "-30"      | none
  mistyped  | "2h"       | none
  blank     | ""         | none
}

test "removing a stop only gives a stretch that can be saved if both drives are known" {
  set_time_limit(120s)
  play(() => {
    convoy = quick_convoy()
    tab = edit_form(convoy)
    (removed, next) = (Entry.all[each(0..Entry.all.size)], Entry.all[each(0..Entry.all.size)])
    tab.type("Minutes to stop 1", removed.typed)
    tab.type("Minutes to stop 2", next.typed)
    tab.click("Remove stop 1")
    tab.click("Save")

    route = copy convoy.run().details.route
    if removed.minutes is some(first) and next.minutes is some(second) {
      expect route.name_of(1) == "Glendambo" and route.minutes_between(0, 1) == first + second
    } else {
      expect route == stuart_highway()
    }
  })
}

test "a stop can be added between two others" {
  play(() => {
    convoy = new_convoy()
    tab = edit_form(convoy)
    tab.click("Add a stop before stop 3")
    expect tab.is_focused("Stop 3")
    tab.type("Stop 3", "Bon Bon")
    tab.type("Minutes to stop 3", "55")
    tab.type("Minutes to stop 4", "45")
    tab.click("Save")
    expect tab.texts(css(".place")).join(", ")
      == "Port Augusta, Pimba, Glendambo, Bon Bon, Ingomar, Coober Pedy, Cadney Park, Marla"
    expect convoy.run().details.route.total_minutes() == 540
  })
}

test "a driver isn't shown either form" {
  play(() => {
    convoy = new_convoy()
    tab = convoy.ann.open_tab(each("/runs/new", convoy.edit_address()))
    expect tab.is_visible("Go to the runs") and tab.count(css("form")) == 0
  })
}

test "a new run can start from another's route, but needs its own date" {
  play(() => {
    convoy = new_convoy()
    tab = convoy.dee.open_tab(convoy.copy_address())
    expect tab.value("Leaves on") == ""
    tab.type("Leaves on", "2027-03-11")
    tab.click("Create run")
    again = convoy.later_run()
    expect again.details.route == convoy.run().details.route and again.crew.is_empty()
  })
}

test "a driver's open screen follows an edit that removes stops" {
  play(() => {
    convoy = new_convoy()
    (cab, office) = (convoy.ann.open_tab(convoy.address()), edit_form(convoy))
    (section, rows, expected) = each(
      ("Your scores", ".scorecard h3", "Glendambo, Ingomar"),
      ("All scores", "tbody strong", "Glendambo, Ingomar"),
      ("Itinerary", ".halt h3", "Port Augusta, Glendambo, Ingomar, Marla"),
    )
    cab.click(section)
    for number in [5, 4, 1] { office.click("Remove stop {number}") }
    office.click("Save")
    expect becomes_true(15s, () => cab.texts(css(rows)).join(", ") == expected)
  })
}
