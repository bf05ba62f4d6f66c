// A dispatcher sets up a run, and changes it.
import test_tabs { css }
import server/scenarios { becomes_true, wait }
import ../account { signed_in }
import ../fixtures { fuel_run, new_convoy, roadhouses }
import ../main { play }
import ../overviews
import ./helpers/run_form { edit_form, fill_in }

with scenarios, test_tabs

test "a new run is previewed as it's typed, and is created once even if the reply is lost" {
  play(() => {
    admin = signed_in("admin")
    tab = admin.open_tab("/runs/new")
    fill_in(tab)
    expect tab.has_text(css(".landscape"), "It's 3h 45m of driving, and can be done with 1 stop.")
    tab.type("Most stops", "0")
    expect tab.is_visible("No plan fits")
    tab.type("Most stops", "1")

    tab.set_network(:lost_reply(1))
    tab.click("Create run")
    wait(45s)
    expect tab.texts(css(".halt h3")) == ["Katherine", "Adelaide River", "Darwin"]
    expect admin.send(Server.overviews.current()).size == 1
  })
}

test "each mistake is explained, and what was typed stays" {
  play(() => {
    tab = signed_in("admin").open_tab("/runs/new")
    fill_in(tab)
    (field, typed, message) = each(
      ("Minutes to stop 2", "0", "Enter from 1 to 1,440 minutes."),
      ("Stop 1", " ", "Enter a name of up to 60 characters."),
      ("Most stops", "-1", "Enter a number from 0 to 60."),
      ("Leaves on", "2027-02-28", "That day has already passed."),
    )
    tab.type(field, typed)
    tab.click("Create run")
    expect tab.is_visible(message) and tab.value("Stop 2") == "Adelaide River"
  })
}

test "a stop can be added between two others" {
  play(() => {
    convoy = new_convoy()
    tab = edit_form(convoy)
    tab.click("Add a stop before stop 3")
    expect tab.is_focused("Stop 3")
    tab.type("Stop 3", "Bon Bon")
    tab.type("Minutes to stop 3", "55")
    tab.type("Minutes to stop 4", "45")
    tab.click("Save")
    expect tab.texts(css(".place")).join(", ")
      == "Port Augusta, Pimba, Glendambo, Bon Bon, Ingomar, Coober Pedy, Cadney Park, Marla"
    expect convoy.run().details.route.total_minutes() == 540
  })
}

test "no row can be added while the road has 60 stops" {
  set_time_limit(120s)
  play(() => {
    tab = edit_form(new_convoy(fuel_run(roadhouses(60, most_stops: 3))))
    expect tab.is_disabled("Add a stop") and tab.is_disabled("Add a stop before stop 1")
    tab.click("Remove stop 60")
    expect tab.value("Minutes to the finish") == "90" and tab.is_enabled("Add a stop")
    tab.click("Add a stop")
    expect tab.is_disabled("Add a stop")
  })
}

test "a driver isn't shown either form" {
  play(() => {
    convoy = new_convoy()
    tab = convoy.ann.open_tab(each("/runs/new", convoy.edit_address()))
    expect tab.is_visible("Go to the runs") and tab.count(css("form")) == 0
  })
}

test "a new run can start from another's route, but needs its own date" {
  play(() => {
    convoy = new_convoy()
    tab = convoy.dee.open_tab(convoy.copy_address())
    expect tab.value("Leaves on") == ""
    tab.type("Leaves on", "2027-03-11")
    tab.click("Create run")
    again = convoy.later_run()
    expect again.details.route == convoy.run().details.route and again.crew.is_empty()
  })
}

test "a driver's open screen follows an edit that removes stops" {
  play(() => {
    convoy = new_convoy()
    (cab, office) = (convoy.ann.open_tab(convoy.address()), edit_form(convoy))
    (section, rows, expected) = each(
      ("Your scores", ".scorecard h3", "Glendambo, Ingomar"),
      ("All scores", "tbody strong", "Glendambo, Ingomar"),
      ("Itinerary", ".halt h3", "Port Augusta, Glendambo, Ingomar, Marla"),
    )
    cab.click(section)
    for number in [5, 4, 1] { office.click("Remove stop {number}") }
    office.click("Save")
    expect becomes_true(15s, () => cab.texts(css(rows)).join(", ") == expected)
  })
}
