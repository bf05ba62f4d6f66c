// What a posted plan looks like on paper, which may be all that a driver has on the road.
import test_tabs { css }
import server/scenarios
import ../fixtures { fuel_run, new_convoy, roadhouses }
import ../main { play }
import ../people
import ./helpers/run_page { put_on_paper }

with scenarios, test_tabs

test "the itinerary is printed whichever tab is open, and a driver's own stars aren't" {
  set_time_limit(120s)
  play(() => {
    convoy = new_convoy()
    convoy.dee.send(convoy.post())
    tab = convoy.ann.open_tab(convoy.address())
    tab.click(each("Itinerary", "Your scores", "All scores"))
    put_on_paper(tab)

    expect tab.is_visible("Port Augusta to Marla · Thu 4 Mar 2027, 5:30 am")
    expect tab.is_visible("dee posted this plan on 1 Mar 2027, 9:00 am")
    expect tab.is_visible(css(".itinerary")) and not tab.is_visible(css(".scorecard"))
    expect tab.texts(css(".halt h3")) == ["Port Augusta", "Glendambo", "Coober Pedy", "Marla"]
    expect tab.texts(css(".drive strong")) == ["3h 20m", "3h", "2h 40m"]
  })
}

test "only a posted plan has a Print button, and it prints with its note and no controls" {
  set_time_limit(120s)
  play(() => {
    convoy = new_convoy()
    tab = convoy.dee.open_tab(convoy.address())
    expect not tab.is_visible("Print")
    tab.click("Post plan")
    tab.type("Note for the convoy (optional)", "UHF 40")
    tab.click("Post for the convoy")
    controls = ["Print", "Withdraw plan", "All scores", "Add a driver", "Take ann off this run"]
    for control in controls { expect tab.is_visible(control) }

    tab.click("Print")
    put_on_paper(tab)
    for control in controls { expect not tab.is_visible(control) }
    expect tab.is_visible("UHF 40")
  })
}

test "a long road isn't cut off at the edge of the paper" {
  set_time_limit(120s)
  play(() => {
    convoy = new_convoy(fuel_run(roadhouses(each(18, 19, 60))))
    convoy.dee.send(convoy.post())
    tab = convoy.ann.open_tab(convoy.address())
    put_on_paper(tab)
    expect not tab.overflows_horizontally(css(".drawing"))
    expect not tab.overflows_horizontally(css("html"))
  })
}

test "a dispatcher's printout doesn't tell the drivers whose account is disabled" {
  set_time_limit(120s)
  play(() => {
    convoy = new_convoy()
    convoy.dee.send(Server.people.set_disabled(convoy.ann_id, true))
    convoy.dee.send(convoy.post())
    tab = convoy.dee.open_tab(convoy.address())
    expect tab.is_visible("Account disabled")
    put_on_paper(tab)
    expect tab.texts(css(".crew .name")) == ["ann", "bo"] and not tab.is_visible("Account disabled")
  })
}
