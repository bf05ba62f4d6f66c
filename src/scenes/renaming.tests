// A dispatcher types another name over a stop that has been scored.
import test_tabs { BrowserTab, css }
import server/scenarios { wait }
import ../../share/route { Route, Stop }
import ../crew
import ../fixtures {
  Convoy, day, fuel_run, ingomar, new_convoy, pimba, quick_convoy, stopping_at, stuart_highway,
  timed,
}
import ../main { play }
import ./helpers/absence { leave_and_come_back }
import ./helpers/run_form { edit_form, ticked, two_edit_forms }
import ./helpers/run_page { drawn_stops, points_in }

with scenarios, test_tabs

const offer = "It's a different place"

// Ann's stars make the plan Pimba and Ingomar, with 2 points.
fn scored_convoy() -> Convoy {
  convoy = new_convoy()
  convoy.ann.send(convoy.score(pimba, :food, 5))
  convoy
}

fn form_with_woomera(convoy: Convoy) -> BrowserTab {
  tab = edit_form(convoy)
  tab.type("Stop 1", "Woomera")
  tab
}

fn plan_and_points(tab: BrowserTab) -> Text { "{drawn_stops(tab).join(", ")}: {points_in(tab)}" }

test "a renamed stop keeps its stars, and its row says so" {
  play(() => {
    tab = form_with_woomera(scored_convoy())
    expect tab.texts(css(".places li:nth-child(2) .remark > *"))
      == ["It keeps the scores given to Pimba.", offer]
    expect tab.count(css(".remark")) == 1
    tab.click("Save")
    expect plan_and_points(tab) == "Woomera, Ingomar: +2"
  })
}

test "nothing is offered for a change of case or spaces, an added row or a copied run" {
  play(() => {
    convoy = scored_convoy()
    tab = form_with_woomera(convoy)
    for name in ["PIMBA", "  pimba ", "Pimba\u{a0}", "Pimba"] {
      tab.type("Stop 1", name)
      expect tab.count(css(".remark")) == 0
    }

    tab.click("Add a stop")
    tab.type("Stop 6", "Woomera")
    expect tab.count(css(".remark")) == 0

    tab.visit(convoy.copy_address())
    tab.type("Stop 1", "Woomera")
    expect tab.count(css(".remark")) == 0
  })
}

test "a different place has the old one's position and minutes, and none of its stars" {
  play(() => {
    convoy = scored_convoy()
    tab = form_with_woomera(convoy)
    tab.click(offer)
    expect tab.texts(css(".remark")) == ["As a different place, it will be unscored once you save."]
    expect tab.is_focused("Stop 1")
    tab.click("Save")

    run = convoy.run()
    expect run.details.route.name_of(1) == "Woomera" and run.tallies[0].drivers == 0
    expect run.details.route.stops.map(stop => Int(stop.minutes)) == [120, 80, 100, 80, 100]
    expect tab.texts(css(".crew li small")) == ["Scored 0 of 5 stops", "Scored 0 of 5 stops"]
    expect plan_and_points(tab) == "Glendambo, Coober Pedy: 0"
  })
}

test "a different place loses both ticks, and the preview says if there's then nowhere to sleep" {
  play(() => {
    tab = edit_form(new_convoy(fuel_run(timed(360, 1, [ingomar], stopping_at([ingomar])))))
    tab.type("Stop 3", "Bon Bon")
    expect ticked(tab, :can_sleep) == [3] and ticked(tab, :must_stop) == [3]
    tab.click(offer)
    expect ticked(tab, :can_sleep) == [] and ticked(tab, :must_stop) == []
    expect tab.value("Minutes to stop 3") == "100"
    expect tab.texts(css(".no-plan p"))
      == ["Port Augusta to Marla is 3h over the 6h daily limit, with nowhere to sleep on the way."]
  })
}

test "canceling leaves the old place its stars" {
  play(() => {
    tab = form_with_woomera(scored_convoy())
    tab.click(offer)
    tab.click("Cancel")
    expect plan_and_points(tab) == "Pimba, Ingomar: +2"
  })
}

test "a different place gets only the stars that are given to it afterwards" {
  play(() => {
    convoy = scored_convoy()
    convoy.dee.send(Server.crew.take_off(convoy.id, convoy.ann_id))
    (office, cab) = (form_with_woomera(convoy), convoy.bo.open_tab(convoy.address()))
    office.click(offer)
    office.type("Stop 1", each("Woomera", "Pimba"))

    // Of Bo's stars for the old place, some arrive before the save and some after it.
    cab.click("5 stars for shade at Pimba")
    cab.set_network(:late_request(5s))
    cab.click("5 stars for showers at Pimba")
    office.click("Save")
    wait(30s)
    convoy.dee.send(Server.crew.assign(convoy.id, convoy.ann_id))
    expect convoy.points() == [0, 0, 0, 0, 0]

    convoy.ann.send(convoy.score(convoy.run().details.route.stops[0].id, :food, 4))
    expect convoy.points() == [1, 0, 0, 0, 0]
  })
}

test "a different place doesn't get the old one's stars by a reload or Back" {
  play(() => {
    convoy = scored_convoy()
    tab = form_with_woomera(convoy)
    tab.click(offer)
    leave_and_come_back(tab, each(:reloading, :going_back))
    tab.click("Save")
    expect plan_and_points(tab) == "Pimba, Ingomar: +2"
  })
}

test "calling it a different place clashes with another edit to the road, even to the same name" {
  play(() => {
    convoy = scored_convoy()
    (different, renamed) = (form_with_woomera(convoy), form_with_woomera(convoy))
    different.click(offer)
    (first, second, points) = each((different, renamed, 0), (renamed, different, 2))
    first.click("Save")
    wait(20s)
    for _ in 0..2 { second.click("Save") }
    expect second.is_visible("Someone else has changed the road") and convoy.points()[0] == points
  })
}

test "a different place stays unscored when someone else's new date is merged with it" {
  play(() => {
    convoy = scored_convoy()
    (road, schedule) = two_edit_forms(convoy)
    road.type("Stop 1", "Woomera")
    road.click(offer)
    schedule.type("Leaves on", "2027-03-09")
    (first, second) = each((road, schedule), (schedule, road))
    first.click("Save")
    wait(20s)
    for _ in 0..2 { second.click("Save") }  // The first press only points out what has changed.

    run = convoy.run()
    expect run.details.date == day("2027-03-09") and run.details.route.name_of(1) == "Woomera"
    expect convoy.points() == [0, 0, 0, 0, 0] and run.details.route.total_minutes() == 540
  })
}

test "a different place still can't be removed while its minutes are blank" {
  play(() => {
    tab = form_with_woomera(scored_convoy())
    tab.click(offer)
    tab.type("Minutes to stop 1", "")
    tab.click("Remove stop 1")
    expect tab.value("Stop 1") == "Woomera" and tab.is_focused("Minutes to stop 1")
  })
}

test "the largest route's form fits a phone, with a long name in its row and the road below" {
  set_time_limit(120s)
  play(() => {
    stops = List.filled_by(60, id => Stop { id, name: "W".repeat(60), minutes: 30 })
    convoy = quick_convoy(fuel_run(Route { ..stuart_highway(most_stops: 60), stops }))
    convoy.ann.send(convoy.score(59, :food, 5))
    tab = edit_form(convoy)
    tab.resize(360, 800)
    tab.type("Stop 60", "Woomera")
    expect tab.is_visible(css(".scroll-hint")) and not tab.overflows_horizontally(css("html"))
    tab.click(offer)
    tab.click("Save")
    expect convoy.points() == List.filled(60, 0)
  })
}
