// A dispatcher chooses a run's drivers.
import test_tabs { css }
import server/scenarios { becomes_true, wait }
import ../account { signed_in }
import ../crew
import ../fixtures { ingomar, new_convoy, pimba }
import ../main { play }
import ../overviews
import ../people
import ../people { invited }
import ./helpers/run_page { drawn_stops, points_in }

with scenarios, test_tabs

test "a dispatcher adds a driver, from those who aren't on the run yet" {
  play(() => {
    (convoy, _) = (new_convoy(), invited("cy"))
    convoy.bo.send(convoy.score(pimba, :food, 5))
    convoy.bo.send(convoy.score(pimba, :shade, 5))
    convoy.bo.send(convoy.score(ingomar, :food, 3))
    tab = convoy.dee.open_tab(convoy.address())
    tab.type("Add a driver", "example")
    expect tab.texts(css("[role=option]")) == ["cy cy@example.com"]
    tab.press("enter")
    expect tab.texts(css(".crew .name")) == ["ann", "bo", "cy"]
    expect tab.texts(css(".crew li small"))
      == ["Scored 0 of 5 stops", "Scored 2 of 5 stops", "Scored 0 of 5 stops"]
  })
}

test "a driver who is taken off loses the run, even if they have it open" {
  play(() => {
    convoy = new_convoy()
    (cab, office) = (convoy.ann.open_tab(convoy.address()), convoy.dee.open_tab(convoy.address()))
    cab.click("Itinerary")
    expect cab.texts(css(".crew .name")) == ["ann", "bo"]
    expect not cab.is_visible("Take ann off this run") and not cab.is_visible("Add a driver")
    office.click("Take ann off this run")
    expect office.texts(css(".crew .name")) == ["bo"]
    expect becomes_true(
      15s,
      () => cab.is_visible("You aren't on that run, or it has been deleted."),
    )
  })
}

test "a promoted driver who is taken off while at their scores is shown the itinerary" {
  play(() => {
    convoy = new_convoy()
    signed_in("admin").send(Server.people.set_role(convoy.ann_id, :dispatcher))
    tab = convoy.ann.open_tab(convoy.address())
    tab.click("Your scores")
    convoy.dee.send(Server.crew.take_off(convoy.id, convoy.ann_id))
    expect becomes_true(15s, () => not tab.is_visible("Your scores"))
    expect tab.texts(css("[role=tab][aria-selected=true]")) == ["Itinerary"]
    expect tab.texts(css("[role=tabpanel] .halt h3"))
      == ["Port Augusta", "Glendambo", "Coober Pedy", "Marla"]
  })
}

test "a disabled driver's stars count, and only dispatchers and admins see that they're disabled" {
  play(() => {
    convoy = new_convoy()
    convoy.ann.send(convoy.score(pimba, :food, 5))
    office = each(convoy.dee, signed_in("admin")).open_tab(convoy.address())
    cab = convoy.bo.open_tab(convoy.address())
    cab.click("Itinerary")
    (shown, sent) =
      (cab.texts(css(".crew, .stats")), convoy.bo.send(Server.overviews.one(convoy.id)))
    wait(5s)
    received = cab.received_text()
    expect not office.is_visible("Account disabled")

    convoy.dee.send(Server.people.set_disabled(convoy.ann_id, true))
    wait(15s)
    expect office.texts(css(".crew li > div"))
      == ["ann Scored 1 of 5 stops Account disabled", "bo Scored 0 of 5 stops"]
    expect drawn_stops(office) == ["Pimba", "Ingomar"]
    expect points_in(office) == "+2"
    expect cab.texts(css(".crew, .stats")) == shown and cab.received_text() == received
    expect convoy.bo.send(Server.overviews.one(convoy.id)) == sent

    convoy.dee.send(Server.people.set_disabled(convoy.ann_id, false))
    expect becomes_true(15s, () => not office.is_visible("Account disabled"))
  })
}

test "a dispatcher who is made a driver again no longer sees whose account is disabled" {
  play(() => {
    (convoy, admin) = (new_convoy(), signed_in("admin"))
    admin.send(Server.people.set_role(convoy.bo_id, :dispatcher))
    admin.send(Server.people.set_disabled(convoy.ann_id, true))
    tab = convoy.bo.open_tab(convoy.address())
    tab.click("Itinerary")
    expect tab.is_visible("Account disabled")
    admin.send(Server.people.set_role(convoy.bo_id, :driver))
    expect becomes_true(15s, () => not tab.is_visible("Account disabled"))
    expect tab.texts(css(".crew .name")) == ["ann", "bo"]
  })
}
