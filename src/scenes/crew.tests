// A dispatcher chooses a run's drivers.
import test_tabs { css }
import server/scenarios { becomes_true }
import ../account { signed_in }
import ../fixtures { ingomar, new_convoy, pimba }
import ../main { play }
import ../crew
import ../people
import ../people { invited }

with scenarios, test_tabs

test "a dispatcher adds a driver, from those who aren't on the run yet" {
  play(() => {
    (convoy, _) = (new_convoy(), invited("cy"))
    convoy.bo.send(convoy.score(pimba, :food, 5))
    convoy.bo.send(convoy.score(pimba, :shade, 5))
    convoy.bo.send(convoy.score(ingomar, :food, 3))
    tab = convoy.dee.open_tab(convoy.address())
    tab.type("Add a driver", "example")
    expect tab.texts(css("[role=option]")) == ["cy cy@example.com"]
    tab.press("enter")
    expect tab.texts(css(".crew .name")) == ["ann", "bo", "cy"]
    expect tab.texts(css(".crew li small"))
      == ["Scored 0 of 5 stops", "Scored 2 of 5 stops", "Scored 0 of 5 stops"]
  })
}

test "a driver who is taken off loses the run, even if they have it open" {
  play(() => {
    convoy = new_convoy()
    (cab, office) = (convoy.ann.open_tab(convoy.address()), convoy.dee.open_tab(convoy.address()))
    cab.click("Itinerary")
    expect cab.texts(css(".crew .name")) == ["ann", "bo"]
    expect not cab.is_visible("Take ann off this run") and not cab.is_visible("Add a driver")
    office.click("Take ann off this run")
    expect office.texts(css(".crew .name")) == ["bo"]
    expect becomes_true(
      15s,
      () => cab.is_visible("You aren't on that run, or it has been deleted."),
    )
  })
}

test "a promoted driver who is taken off while at their scores is shown the itinerary" {
  play(() => {
    convoy = new_convoy()
    signed_in("admin").send(Server.people.set_role(convoy.ann_id, :dispatcher))
    tab = convoy.ann.open_tab(convoy.address())
    tab.click("Your scores")
    convoy.dee.send(Server.crew.take_off(convoy.id, convoy.ann_id))
    expect becomes_true(15s, () => not tab.is_visible("Your scores"))
    expect tab.texts(css("[role=tab][aria-selected=true]")) == ["Itinerary"]
    expect tab.texts(css("[role=tabpanel] .halt h3"))
      == ["Port Augusta", "Glendambo", "Coober Pedy", "Marla"]
  })
}
