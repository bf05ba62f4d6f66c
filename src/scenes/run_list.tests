// The lists of runs.
import test_tabs { css, open_tab }
import server/scenarios { becomes_true, wait }
import ../account { join_by_form }
import ../crew
import ../fixtures { fuel_run, new_convoy, pimba, stuart_highway }
import ../main { play }
import ../overviews
import ../people { id_of }
import ../runs

with scenarios, test_tabs

test "a new driver has no runs, until a dispatcher puts them on one" {
  play(() => {
    (convoy, tab) = (new_convoy(), open_tab("/"))
    join_by_form(tab, "cy")
    expect tab.is_visible("Nothing on the road ahead") and not tab.is_visible("New run")
    convoy.dee.send(Server.crew.assign(convoy.id, id_of(convoy.dee, "cy")))
    expect becomes_true(15s, () => tab.is_visible("5 stops for you to score"))
    tab.click("Fuel run")
    expect tab.address() == convoy.address()
  })
}

test "a driver is reminded of the stops that they haven't scored, until scoring closes" {
  play(() => {
    convoy = new_convoy()
    convoy.ann.send(convoy.score(pimba, :food, 3))
    tab = convoy.ann.open_tab("/")
    expect tab.texts(css(".reminder")) == ["4 stops for you to score"]
    convoy.dee.send(convoy.post())
    expect becomes_true(15s, () => tab.is_visible("Posted"))
    expect tab.count(css(".reminder")) == 0
  })
}

test "a dispatcher sees where each run stands" {
  play(() => {
    convoy = new_convoy()
    convoy.ann.send(convoy.score(pimba, :food, 5))
    _ = convoy.dee.send(Server.runs.create(fuel_run(stuart_highway(most_stops: 1), "2027-03-02")))
    _ = convoy.dee.send(Server.runs.create(fuel_run(date: "2027-03-01")))
    wait(8h)
    tab = convoy.dee.open_tab("/")
    expect tab.is_visible("New run") and tab.count(css(".gone .card")) == 1
    expect tab.texts(css(".stage")) == ["No plan fits", "Open for scoring", "Not posted"]
    expect tab.texts(css(".facts")) == [
      "9h · no drivers yet",
      "9h · 2 stops · 1 of 2 drivers scored",
      "9h · 2 stops · no drivers yet",
    ]
  })
}

test "the history has the runs that have left, newest first, and for a driver only their own" {
  play(() => {
    convoy = new_convoy(fuel_run(date: "2027-03-01"))
    convoy.dee.send(convoy.post())
    for date in ["2027-03-02", "2027-03-03"] {
      _ = convoy.dee.send(Server.runs.create(fuel_run(date: date)))
    }

    expect convoy.dee.send(Server.overviews.history()).is_empty()

    wait(48h)
    posted: List<Text> = [
      "Fuel run",
      "1 Mar 2027",
      "Port Augusta",
      "Marla",
      "Glendambo · Coober Pedy",
      "9h",
    ]
    unposted: List<Text> = ["Fuel run", "2 Mar 2027", "Port Augusta", "Marla", "Not posted", "9h"]
    expect convoy.ann.open_tab("/history").texts(css("tbody td")) == posted
    expect convoy.dee.open_tab("/history").texts(css("tbody td")) == unposted + posted
  })
}
