// A dispatcher reloads the edit form, or follows a link and goes Back, before saving.
import test_tabs { BrowserTab, css }
import server/scenarios { wait }
import ../../share/route { Stop }
import ../fixtures {
  Convoy, coober_pedy, fuel_run, glendambo, new_convoy, quick_convoy, roadhouses, stuart_highway,
  timed,
}
import ../main { play }
import ../runs { Details }
import ./helpers/absence { ReloadOrBack, come_back, leave, leave_and_come_back }
import ./helpers/run_form { Tick, edit_form, row_count, tick, two_edit_forms }

with scenarios, test_tabs

const notice = "Unsaved changes were lost"
const daily_limit = "Most driving in a day"

fn convoy_with(has_timetable: Bool) -> Convoy {
  route = stuart_highway(most_stops: 5)
  quick_convoy(
    fuel_run(if has_timetable { timed(360, 2, [glendambo, coober_pedy], route) } else { route })
  )
}

fn lost_parts(tab: BrowserTab) -> List<Text> {
  if tab.is_visible(notice) { tab.texts(css(".lost-edit li")) } else { [] }
}

test "a daily limit that doesn't come back is named, until it's typed again" {
  play(() => {
    convoy = convoy_with(true)
    tab = edit_form(convoy)
    tab.type("Longest leg, in minutes", "200")
    tab.type(daily_limit, "300")
    for _ in 0..2 { tab.click("Timetable") }
    absence: ReloadOrBack = each(:reloading, :going_back)
    for _ in 0..each(1, 2) { leave_and_come_back(tab, absence) }
    expect tab.value("Longest leg, in minutes") == "200" and tab.value(daily_limit) == "360"
    expect lost_parts(tab) == ["Most driving in a day: “300”"]

    tab.type(daily_limit, "300")
    expect not tab.is_visible(notice)
    tab.click("Save")
    expect convoy.run().details.route
      == timed(300, 2, [glendambo, coober_pedy], stuart_highway(longest_leg: 200, most_stops: 5))
  })
}

test "a must stop and a removal that don't come back are missed, and typed text is still quoted" {
  play(() => {
    tab = edit_form(convoy_with(false))
    tab.click("Must stop, at stop 5")
    tab.click("Remove stop 1")
    has_typed = each(false, true)
    if has_typed { tab.type("Most stops", "4") }
    leave_and_come_back(tab, each(:reloading, :going_back))
    expect tab.value("Stop 1") == "Pimba" and not tab.is_checked("Must stop, at stop 5")
    expect lost_parts(tab).has("Your changes to the road")
    expect tab.has_text(css("body"), "You had typed: “4”") == has_typed
  })
}

test "nothing is said to be lost if nothing was changed, or the edit was saved or canceled" {
  play(() => {
    tab = edit_form(convoy_with(true))
    absence: ReloadOrBack = each(:reloading, :going_back)
    leave_and_come_back(tab, absence)
    expect not tab.is_visible(notice)

    tab.click("Remove stop 1")
    if each(false, true) {
      leave_and_come_back(tab, absence)
      expect tab.is_visible(notice)
    }

    tab.type(daily_limit, "300")
    tab.click("Timetable")
    tab.click(each("Save", "Cancel"))
    if absence is :going_back { tab.back() } else { tab.click("Edit") }
    expect tab.is_visible("Save") and not tab.is_visible(notice)
    tab.reload()
    expect not tab.is_visible(notice)
  })
}

test "an edit that was saved isn't said to be lost, even if the reply was" {
  play(() => {
    convoy = convoy_with(false)
    tab = edit_form(convoy)
    tab.click("Add a stop")
    tab.type("Stop 6", "Rest area")
    tab.type("Minutes to stop 6", "1,000")
    tab.type("Leaves at (local time)", "06:00")
    tab.set_network(:lost_reply(1))
    tab.click("Save")
    tab.reload()
    expect tab.value("Minutes to stop 6") == "1000" and not tab.is_visible(notice)
  })
}

test "the notice doesn't show for a moment while an edit is being put back" {
  play(() => {
    tab = edit_form(convoy_with(true))
    tab.type(daily_limit, "300")
    tab.click("Must stop, at stop 5")
    absence: ReloadOrBack = each(:reloading, :going_back)
    always(() => not tab.is_visible(notice), () => leave_and_come_back(tab, absence))
    expect tab.value(daily_limit) == "300" and tab.is_checked("Must stop, at stop 5")
  })
}

test "with little signal, the notice shows for as long as a change is missing" {
  play(() => {
    tab = edit_form(convoy_with(true))
    tab.type(daily_limit, "300")
    tab.click("People")
    tab.set_network(:offline)
    tab.back()
    for _ in 0..6 {
      wait(500ms)
      expect tab.is_visible(notice) == (tab.value(daily_limit) != "300")
    }
  })
}

test "a notice that's dismissed stays away, and what's entered since is still looked after" {
  play(() => {
    tab = edit_form(convoy_with(true))
    tab.click("Remove stop 1")
    tab.reload()
    tab.type(daily_limit, "300")
    for _ in 0..2 { tab.click("Timetable") }
    tab.click("Got it")
    expect not tab.is_visible(notice)
    tab.reload()
    expect lost_parts(tab) == ["Most driving in a day: “300”"]
  })
}

test "a lost edit is only mentioned in its own run's form, until it's made again" {
  play(() => {
    first = new_convoy()
    second = first.next_run()
    tab = edit_form(first)
    tab.click("Remove stop 1")
    tab.reload()
    expect lost_parts(tab) == ["Your changes to the road"]
    tab.visit(second.edit_address())
    expect tab.is_visible("Save") and not tab.is_visible(notice)
    tab.visit(first.edit_address())
    expect lost_parts(tab) == ["Your changes to the road"]
    tab.click("Remove stop 1")
    expect not tab.is_visible(notice)
  })
}

test "the notice is in view on a phone, wherever the form was scrolled to" {
  set_time_limit(120s)
  play(() => {
    tab = edit_form(convoy_with(false))
    tab.resize(390, 800)
    tab.click("Remove stop 5")
    leave_and_come_back(tab, each(:reloading, :going_back))
    wait(1s)
    box = tab.bounding_box(css(".lost-edit"))
    expect 0.0 <= box.y and box.y + box.height <= 800.0
  })
}

test "a device that can't store anything asks before an edit is left, but not once it's saved" {
  play(() => {
    convoy = convoy_with(false)
    tab = edit_form(convoy)
    tab.set_storage_full(true)
    tab.click("Remove stop 1")
    tab.click("People")
    expect tab.browser_messages() == ["This device can't keep your unsaved edit. Leave anyway?"]
    tab.click(each("Save", "Cancel"))
    expect tab.address() == convoy.address() and tab.browser_messages().size == 1
  })
}

test "a change at the far end of the longest road is said to be lost" {
  set_time_limit(120s)
  play(() => {
    tab = edit_form(quick_convoy(fuel_run(roadhouses(60))))
    tab.click("Remove stop 60")
    tab.reload()
    expect lost_parts(tab) == ["Your changes to the road"]
  })
}

// ## Any edit

table Entry     | label: Str                | mine: Str    | theirs: Str {
  name          | "Name"                    | "Cattle run" | "Mail run"
  date          | "Leaves on"               | "2027-03-09" | "2027-03-10"
  time          | "Leaves at (local time)"  | "06:00"      | "07:00"
  longest_leg   | "Longest leg, in minutes" | "200"        | "220"
  most_stops    | "Most stops"              | "4"          | "6"
  break_minutes | "Minutes at a break"      | "20"         | "40"
  longest_day   | "Most driving in a day"   | "400"        | "300"
  shortest_rest | "Shortest night's rest"   | "480"        | "600"
  most_nights   | "Most nights"             | "3"          | "4"
  start         | "Start"                   | "Whyalla"    | "Adelaide"
  stop          | "Stop 1"                  | "Woomera"    | "Roxby"
  minutes       | "Minutes to stop 1"       | "110"        | "130"
  finish        | "Finish"                  | "Kulgera"    | "Oodnadatta"
  final_minutes | "Minutes to the finish"   | "70"         | "50"
}

const timetable_entries: List<Entry> = [:break_minutes, :longest_day, :shortest_rest, :most_nights]

table Control | label: Str {
  timetable   | "Timetable"
  can_sleep   | "Can sleep here, at stop 1"
  must_stop   | "Must stop, at stop 1"
  add         | "Add a stop"
  remove      | "Remove stop 1"
  different   | "It's a different place"
}

pub type Step = enter(Entry) | clear(Entry) | press(Control) | switch_off_and_on
pub type Steps = List<Step> where it.size <= 4

fn take_steps(tab: BrowserTab, steps: [Step]) {
  for step in steps {
    match step {
      :enter(entry) if tab.is_visible(entry.label) => tab.type(entry.label, entry.mine)
      :clear(entry) if tab.is_visible(entry.label) => tab.type(entry.label, "")
      :press(control) if tab.is_visible(control.label) => tab.click(control.label)
      :switch_off_and_on => for _ in 0..2 { tab.click("Timetable") }
      else => {}
    }
  }
}

// All that the form holds. This switches the timetable on, to read its fields too.
fn contents(tab: BrowserTab) -> List<Text> {
  was_on = tab.is_checked("Timetable")
  if not was_on { tab.click("Timetable") }
  var found = Entry.all.map(entry => Text(tab.value(entry.label))) + ["{was_on}"]
  for number in 1..=row_count(tab) {
    found += ["Stop", "Minutes to stop"].map(label => tab.value("{label} {number}"))
    found += Tick.all.map(kind => "{tab.is_checked(tick(kind, number))}")
  }

  found + ["{tab.count(css(".remark button"))} of {tab.count(css(".remark"))}"]
}

// The same steps in a form that stays open show what the whole edit is.
fn expect_whole_or_told(has_timetable: Bool, steps: [Step], absence: ReloadOrBack) {
  convoy = convoy_with(has_timetable)
  (tab, twin) = two_edit_forms(convoy)
  take_steps(tab, steps)
  take_steps(twin, steps)
  leave_and_come_back(tab, absence)
  is_told = tab.is_visible(notice)
  expect is_told == (contents(tab) != contents(twin))
}

test "the form says that an edit was lost exactly when it doesn't come back whole" (
  has_timetable: Bool,
  steps: Steps,
  absence: ReloadOrBack,
) {
  set_time_limit(120s)
  play(() => expect_whole_or_told(has_timetable, steps, absence))
}

test "each field comes back or is said to be lost, if the timetable is then off or a row is added" {
  set_time_limit(120s)
  play(() => {
    entry = Entry.all[each(0..Entry.all.size)]
    expect_whole_or_told(true, [:enter(entry), :press(each(:timetable, :add))], :reloading)
  })
}

// ## Someone else's edit

test "a switch that was turned off doesn't come back to erase someone else's daily limit" {
  play(() => {
    convoy = convoy_with(true)
    (tab, other) = two_edit_forms(convoy)
    tab.click("Timetable")
    absence: ReloadOrBack = each(:reloading, :going_back)
    leave(tab, absence)
    other.type(daily_limit, "300")
    other.click("Save")
    wait(each(0s, 20s))  // The first form may or may not have heard yet.

    come_back(tab, absence)
    expect tab.is_checked("Timetable") and tab.value(daily_limit) == "300"
    expect lost_parts(tab) == ["Timetable: “off”"]
    tab.click("Save")
    expect convoy.run().details.route.timetable?.longest_day == 300
  })
}

test "one of the timetable's fields comes back beside someone else's change to another" {
  play(() => {
    convoy = convoy_with(true)
    (tab, other) = two_edit_forms(convoy)
    tab.type("Most nights", "3")
    other.type(daily_limit, "300")
    other.click("Save")
    wait(20s)
    leave_and_come_back(tab, each(:reloading, :going_back))
    expect tab.value("Most nights") == "3" and tab.value(daily_limit) == "300"
    expect not tab.is_visible(notice)
  })
}

test "the switch goes by the timetable that was showing when it was turned off" {
  play(() => {
    convoy = convoy_with(true)
    (tab, other) = two_edit_forms(convoy)
    other.type(daily_limit, "300")
    other.click("Save")
    wait(20s)
    tab.click("Timetable")
    is_changed_back = each(false, true)
    if is_changed_back {
      other.click("Edit")
      other.type(daily_limit, "360")
      other.click("Save")
    }

    leave_and_come_back(tab, each(:reloading, :going_back))
    expect tab.is_checked("Timetable") == is_changed_back
    expect tab.is_visible(notice) == is_changed_back
  })
}

// The parts of a run that two dispatchers can each change without clashing.
fn parts_of(details: Details) -> List<Text> {
  route = details.route
  timetable = route.timetable
  stops = route.stops.map(it => "{it.id} {it.name} {it.minutes} {it.can_sleep} {it.must_stop}")
  [
    details.title,
    "{details.date}",
    "{details.leaves_at}",
    "{route.longest_leg}",
    "{route.most_stops}",
    "{timetable?.break_minutes else 0}",
    "{timetable?.longest_day else 0}",
    "{timetable?.shortest_rest else 0}",
    "{timetable?.most_nights else -1}",
    "{route.origin}, {stops.join(", ")}, {route.destination} {route.final_minutes}",
  ]
}

pub type TheirEdit = enter(Entry) | must_stop | remove | switch

fn save_their_edit(tab: BrowserTab, their_edit: TheirEdit) {
  was_on = tab.is_checked("Timetable")
  if their_edit is :switch or (their_edit is :enter(entry) and not tab.is_visible(entry.label)) {
    tab.click("Timetable")
    if not was_on {
      for entry in timetable_entries { tab.type(entry.label, entry.theirs) }
    }
  }

  match their_edit {
    :enter(entry) => tab.type(entry.label, entry.theirs)
    :must_stop => tab.click("Must stop, at stop 2")
    :remove => tab.click("Remove stop 2")
    :switch => {}
  }

  tab.click("Save")
}

// One press can't have answered a question, so it has to leave all that the other has changed.
fn expect_theirs_to_stand(
  has_timetable: Bool,
  steps: [Step],
  their_edit: TheirEdit,
  absence: ReloadOrBack,
  has_heard: Bool,
) {
  convoy = convoy_with(has_timetable)
  (tab, other) = two_edit_forms(convoy)
  original = parts_of(convoy.run().details)
  take_steps(tab, steps)
  if not has_heard { leave(tab, absence) }
  save_their_edit(other, their_edit)
  theirs = parts_of(convoy.run().details)
  expect theirs != original
  if has_heard {
    wait(20s)
    leave(tab, absence)
  }

  come_back(tab, absence)
  if steps.is_empty() { expect not tab.is_visible(notice) }
  tab.click("Save")
  saved = parts_of(convoy.run().details)
  for i, part in theirs { expect part == original[i] or part == saved[i] }
}

test "after a reload or Back, one press of Save undoes nothing that someone else has saved" (
  has_timetable: Bool,
  steps: Steps,
  their_edit: TheirEdit,
  absence: ReloadOrBack,
  has_heard: Bool,
) {
  set_time_limit(120s)
  play(() => expect_theirs_to_stand(has_timetable, steps, their_edit, absence, has_heard))
}

test "after a reload, neither the switch nor an untouched form undoes someone else's edit" {
  set_time_limit(120s)
  play(() => {
    their_edit: TheirEdit = each(
      :switch,
      :enter(:break_minutes),
      :enter(:longest_day),
      :enter(:shortest_rest),
      :enter(:most_nights),
      :remove,
    )
    steps: List<Step> = each([], [:press(:timetable)], [:press(:timetable), :enter(:longest_day)])
    expect_theirs_to_stand(each(true, false), steps, their_edit, :reloading, true)
  })
}
