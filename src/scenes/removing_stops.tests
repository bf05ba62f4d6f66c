// A dispatcher removes stops while some of the form's minutes are blank.
import test_tabs { BrowserTab, css }
import server/scenarios
import ../fixtures { new_convoy, quick_convoy }
import ../main { play }
import ../overviews

with scenarios, test_tabs

const asking = "Enter the minutes first, so that they can be added to the next stretch."

fn asks_for_minutes(tab: BrowserTab, number: Int) -> Bool {
  tab.has_text(css(".places li:nth-child({number + 1})"), asking)
}

test "a saved stop can't be removed until its minutes are entered" {
  play(() => {
    convoy = new_convoy()
    tab = convoy.dee.open_tab("{convoy.address()}/edit")
    name = each("Ingomar", "")
    tab.type("Stop 3", name)
    tab.type("Minutes to stop 3", each("", " "))
    expect not tab.is_visible(asking)
    tab.click("Remove stop 3")
    expect tab.value("Stop 3") == name and asks_for_minutes(tab, 3)
    expect tab.is_focused("Minutes to stop 3")

    tab.type("Minutes to stop 3", "100")
    expect not tab.is_visible(asking)
    tab.click("Remove stop 3")
    expect tab.value("Stop 3") == "Coober Pedy" and tab.value("Minutes to stop 3") == "180"
    tab.click("Save")
    expect convoy.run().details.route.total_minutes() == 540
    expect tab.texts(css(".chosen .place")) == ["Glendambo", "Coober Pedy"]
  })
}

test "a copied stop needs its minutes even after a reload, and a row that was added doesn't" {
  play(() => {
    convoy = new_convoy()
    tab = convoy.dee.open_tab(convoy.address())
    tab.click("More")
    tab.click("Run this route again")
    tab.type("Minutes to stop 3", "")
    tab.reload()
    tab.click("Remove stop 3")
    expect tab.value("Stop 3") == "Ingomar" and asks_for_minutes(tab, 3)

    tab.type("Minutes to stop 3", "100")
    tab.click("Add a stop before stop 3")
    tab.type("Stop 3", "Bon Bon")
    if each(false, true) { tab.reload() }
    tab.click("Remove stop 3")
    expect tab.value("Stop 3") == "Ingomar" and not tab.is_visible(asking)
    tab.type("Leaves on", "2027-03-11")
    tab.click("Create run")
    expect convoy.dee.send(Server.overviews.current())[1].details.route.total_minutes() == 540
  })
}

test "the minutes of the stop before don't stand in for a saved stop's own" {
  play(() => {
    convoy = quick_convoy()
    tab = convoy.dee.open_tab("{convoy.address()}/edit")
    tab.type("Minutes to stop 4", "")
    tab.click("Remove stop 3")
    tab.click("Remove stop 3")
    expect tab.value("Stop 3") == "Coober Pedy" and tab.value("Minutes to stop 3") == "100 +"
    expect asks_for_minutes(tab, 3)
  })
}
