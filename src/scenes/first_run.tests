// A newcomer follows the example in README.md, from an empty app to a posted plan.
import test_tabs { BrowserTab, css, open_tab }
import server/scenarios { becomes_true, checkpoint }
import ../account { mailed_code, sign_in_by_form }
import ../main { play }
import ./helpers/run_page { drawn_stops, points_in }

with scenarios, test_tabs

fn set_up_the_run(tab: BrowserTab) {
  tab.click("Runs")
  tab.click("New run")
  tab.type("Name", "Fuel run")
  tab.type("Leaves on", "2027-03-02")
  tab.type("Leaves at (local time)", "05:30")
  tab.type("Longest leg, in minutes", "240")
  tab.type("Most stops", "3")
  tab.type("Start", "Port Augusta")
  stops = [
    ("Pimba", 120), ("Glendambo", 80), ("Ingomar", 100), ("Coober Pedy", 80), ("Cadney Park", 100),
  ]

  for i, (name, minutes) in stops {
    tab.click("Add a stop")
    tab.type("Stop {i + 1}", name)
    tab.type("Minutes to stop {i + 1}", "{minutes}")
  }

  tab.type("Finish", "Marla")
  tab.type("Minutes to the finish", "60")
  tab.click("Create run")
}

fn accept_invitation(code: Str) -> BrowserTab {
  tab = open_tab("/reset#{code}", browser: "private window")
  tab.type("Password", "another-password")
  tab.click("Set password")
  tab.click("Sign in with it")
  sign_in_by_form(tab, "ann", "another-password")
  tab
}

test "the example in README.md ends in the plan that it shows" {
  set_time_limit(120s)
  play(() => {
    (office, since) = (open_tab("/"), checkpoint())
    sign_in_by_form(office, "admin", "a-password")
    office.click("People")
    office.type("Their name", "Ann")
    office.type("Their email", "ann@example.com")
    office.click("Invite")
    set_up_the_run(office)
    expect drawn_stops(office) == ["Glendambo", "Coober Pedy"]
    office.type("Add a driver", "Ann")
    office.press("enter")

    cab = accept_invitation(mailed_code("ann", since))
    cab.click("Fuel run")
    cab.click("5 stars for food at Pimba")
    cab.click("4 stars for showers at Ingomar")
    expect becomes_true(15s, () => points_in(office) == "+3")

    office.click("Post plan")
    expect office.is_visible("Port Augusta to Marla, stopping at Pimba · Ingomar.")
    office.click("Post for the convoy")
    expect becomes_true(15s, () => cab.is_visible("Posted plan"))
    expect cab.is_disabled("5 stars for food at Pimba") and office.is_visible("Withdraw plan")
    cab.click("Itinerary")
    for tab in [office, cab] {
      expect tab.texts(css(".halt h3")) == ["Port Augusta", "Pimba", "Ingomar", "Marla"]
      expect tab.texts(css(".drive strong")) == ["2h", "3h", "4h"]
      expect tab.texts(css(".spare")) == ["2h to spare", "1h to spare", "Right on the limit"]
    }
  })
}
