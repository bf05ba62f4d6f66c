// A dispatcher posts a plan, withdraws it, or deletes the run.
import calls { Edit }
import test_tabs { css }
import server/scenarios { becomes_true, wait }
import ../account { signed_in }
import ../fixtures { fuel_run, glendambo, new_convoy, pimba, stuart_highway }
import ../main { play }
import ../overviews
import ../runs

with scenarios, test_tabs

test "a driver sees the plan posted and then withdrawn, with the dispatcher's notes" {
  play(() => {
    convoy = new_convoy()
    (cab, office) = (convoy.ann.open_tab(convoy.address()), convoy.dee.open_tab(convoy.address()))
    expect office.is_visible("Edit")
      and not cab.is_visible("Edit")
      and not cab.is_visible("Post plan")
    office.click("Post plan")
    office.type("Note for the convoy (optional)", "UHF 40")
    office.click("Post for the convoy")
    expect becomes_true(15s, () => cab.is_visible("Posted plan") and cab.is_visible("UHF 40"))
    expect cab.is_visible("dee posted this plan on 1 Mar 2027, 9:00 am")
    expect not office.is_visible("Edit") and not cab.is_visible("Withdraw plan")

    office.click("Withdraw plan")
    office.type("Reason (optional)", "Glendambo is flooded")
    office.click("Withdraw")
    expect becomes_true(15s, () => cab.is_visible("Glendambo is flooded"))
    expect cab.is_visible("Suggested plan") and cab.texts(css(".stage")) == ["Withdrawn"]
    expect not cab.is_disabled("4 stars for food at Pimba")
  })
}

test "if the plan changes while the dispatcher is confirming it, they have to press again" {
  play(() => {
    convoy = new_convoy()
    tab = convoy.dee.open_tab(convoy.address())
    tab.click("Post plan")
    expect tab.is_visible("Port Augusta to Marla, stopping at Glendambo · Coober Pedy.")
    convoy.ann.send(convoy.score(glendambo, :food, 1))
    expect becomes_true(
      15s,
      () => tab.is_visible("Port Augusta to Marla, stopping at Pimba · Ingomar."),
    )
    tab.click("Post for the convoy")
    expect convoy.run().stage is :open and tab.has_text(css("body"), "has changed since")
    tab.click("Post for the convoy")
    expect convoy.run().stage is :posted(_) and convoy.run().plan == some([1, 3])
  })
}

test "a plan with no stops is one leg, and is posted and remembered as straight through" {
  play(() => {
    convoy = new_convoy(fuel_run(stuart_highway(longest_leg: 540)))
    tab = convoy.dee.open_tab(convoy.address())
    expect tab.texts(css(".drive strong")) == ["9h"]
    expect tab.texts(css(".spare")) == ["Right on the limit"]
    expect tab.texts(css(".drive small"))
      == ["Passes Pimba · Glendambo · Ingomar · Coober Pedy · Cadney Park"]
    tab.click("Post plan")
    expect tab.is_visible("Port Augusta to Marla, without stopping.")
    tab.click("Post for the convoy")

    tab.close()
    wait(80h)  // That's past the end of the run's day.
    expect convoy.dee.open_tab("/history").texts(css("tbody td"))
      == ["Fuel run", "4 Mar 2027", "Port Augusta", "Marla", "Straight through", "9h"]
  })
}

test "if no plan fits once one is withdrawn, a driver is told both, and can still score" {
  play(() => {
    convoy = new_convoy()
    convoy.dee.send(convoy.post())
    office = convoy.dee.open_tab(convoy.address())
    office.click("Withdraw plan")
    office.type("Reason (optional)", "Glendambo is flooded")
    office.click("Withdraw")
    office.click("Edit")
    office.type("Most stops", "1")
    office.click("Save")

    cab = convoy.ann.open_tab(convoy.address())
    expect cab.texts(css(".stage")) == ["No plan fits"]
    expect cab.has_text(css(".stage-notice"), "dee withdrew the posted plan")
    expect cab.is_visible("Glendambo is flooded")
      and cab.texts(css(".landscape h2")) == ["The road"]
    cab.click("4 stars for food at Pimba")
    expect convoy.points() == [1, 0, 0, 0, 0]
    cab.click("Itinerary")
    expect cab.is_visible("There will be an itinerary once a plan fits.")
  })
}

test "there's nothing to post when no plan fits" {
  play(() => {
    convoy = new_convoy(fuel_run(stuart_highway(most_stops: 1)))
    expect convoy.dee.open_tab(convoy.address()).is_disabled("Post plan")
  })
}

test "an edit is refused if another dispatcher posts the plan meanwhile" {
  play(() => {
    convoy = new_convoy()
    tab = convoy.dee.open_tab(convoy.address())
    tab.click("Edit")
    tab.type("Longest leg, in minutes", "150")
    signed_in("admin").send(convoy.post())
    tab.click("Save")
    expect tab.is_visible("This run's plan is posted. Withdraw the plan first.")
    expect tab.value("Longest leg, in minutes") == "150"
  })
}

test "deleting a run asks first, and then goes back to the list" {
  play(() => {
    convoy = new_convoy()
    tab = convoy.dee.open_tab(convoy.address())
    for answer in ["Cancel", "Delete"] {
      tab.click("More")
      tab.click("Delete run")
      tab.click(answer)
    }

    wait(1s)
    expect tab.address() == "/" and tab.is_visible("Nothing on the road ahead")
  })
}

test "while the question is open, an edit stops a deletion and a new score doesn't" {
  play(() => {
    convoy = new_convoy()
    tab = convoy.dee.open_tab(convoy.address())
    tab.click("More")
    tab.click("Delete run")
    is_edited = each(false, true)
    if is_edited {
      later = Edit.of(fuel_run(), fuel_run(date: "2027-03-09"))
      _ = signed_in("admin").send(Server.runs.update(convoy.id, later))
    } else {
      convoy.like([pimba])
    }

    wait(each(0s, 20s))  // The page may or may not have heard yet.
    tab.click("Delete")
    expect convoy.dee.send(Server.overviews.current()).size == Int(is_edited)
  })
}
