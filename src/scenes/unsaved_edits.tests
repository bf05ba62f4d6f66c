// A dispatcher reloads the edit form, or follows a link and goes Back, before saving.
import test_tabs { BrowserTab, css }
import server/scenarios
import ../fixtures { Convoy, coober_pedy, fuel_run, glendambo, quick_convoy, stuart_highway, timed }
import ../main { play }

with scenarios, test_tabs

const notice = "Unsaved changes were lost"
const daily_limit = "Most driving in a day"

pub type Absence = reloading | going_back

fn leave(tab: BrowserTab, absence: Absence) {
  if absence is :going_back { tab.click("People") }
}

fn come_back(tab: BrowserTab, absence: Absence) {
  if absence is :going_back { tab.back() } else { tab.reload() }
}

fn leave_and_come_back(tab: BrowserTab, absence: Absence) {
  leave(tab, absence)
  come_back(tab, absence)
}

fn convoy_with(has_timetable: Bool) -> Convoy {
  route = stuart_highway(most_stops: 5)
  quick_convoy(
    fuel_run(if has_timetable { timed(360, 2, [glendambo, coober_pedy], route) } else { route })
  )
}

fn edit_form(convoy: Convoy) -> BrowserTab { convoy.dee.open_tab("{convoy.address()}/edit") }

fn lost_parts(tab: BrowserTab) -> List<Text> {
  if tab.is_visible(notice) { tab.texts(css(".lost-edit li")) } else { [] }
}

test "a daily limit that doesn't come back is named, until it's typed again" {
  play(() => {
    convoy = convoy_with(true)
    tab = edit_form(convoy)
    tab.type("Longest leg, in minutes", "200")
    tab.type(daily_limit, "300")
    for _ in 0..2 { tab.click("Timetable") }
    absence: Absence = each(:reloading, :going_back)
    for _ in 0..each(1, 2) { leave_and_come_back(tab, absence) }
    expect tab.value("Longest leg, in minutes") == "200" and tab.value(daily_limit) == "360"
    expect lost_parts(tab) == ["Most driving in a day: “300”"]

    tab.type(daily_limit, "300")
    expect not tab.is_visible(notice)
    tab.click("Save")
    expect convoy.run().details.route
      == timed(300, 2, [glendambo, coober_pedy], stuart_highway(longest_leg: 200, most_stops: 5))
  })
}

test "a tick and a removal that don't come back are missed, and typed text is still quoted" {
  play(() => {
    tab = edit_form(convoy_with(false))
    tab.click("Must stop, at stop 5")
    tab.click("Remove stop 1")
    has_typed = each(false, true)
    if has_typed { tab.type("Most stops", "4") }
    leave_and_come_back(tab, each(:reloading, :going_back))
    expect tab.value("Stop 1") == "Pimba" and not tab.is_checked("Must stop, at stop 5")
    expect lost_parts(tab).has("Your changes to the road")
    expect tab.has_text(css("body"), "You had typed: “4”") == has_typed
  })
}

test "nothing is said to be lost if nothing was changed, or the edit was saved or canceled" {
  play(() => {
    tab = edit_form(convoy_with(true))
    absence: Absence = each(:reloading, :going_back)
    leave_and_come_back(tab, absence)
    expect not tab.is_visible(notice)

    tab.click("Remove stop 1")
    if each(false, true) {
      leave_and_come_back(tab, absence)
      expect tab.is_visible(notice)
    }

    tab.type(daily_limit, "300")
    tab.click("Timetable")
    tab.click(each("Save", "Cancel"))
    if absence is :going_back { tab.back() } else { tab.click("Edit") }
    expect tab.is_visible("Save") and not tab.is_visible(notice)
    tab.reload()
    expect not tab.is_visible(notice)
  })
}
