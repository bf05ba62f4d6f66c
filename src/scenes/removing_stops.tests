// A dispatcher removes stops, whatever the form's minutes hold, and the road gets no shorter.
import calls { Edit }
import test_tabs { BrowserTab, css }
import server/scenarios { becomes_true }
import ../../share/route { Route }
import ../account { signed_in }
import ../fixtures { fuel_run, new_convoy, quick_convoy, stuart_highway }
import ../main { play }
import ../overviews
import ../runs
import ./helpers/absence { continue_if_asked }
import ./helpers/run_form { edit_form, fill_in, row_count, run_again }
import ./helpers/run_page { drawn_stops, figure }

with scenarios, test_tabs

const asking = "Enter the minutes first, so that they can be added to the next stretch."

fn asks_for_minutes(tab: BrowserTab, number: Int) -> Bool {
  tab.has_text(css(".places li:nth-child({number + 1})"), asking)
}

test "removing stops doesn't shorten the road" {
  play(() => {
    convoy = new_convoy()
    tab = edit_form(convoy)
    tab.click("Remove stop 5")
    tab.click("Remove stop 1")
    expect tab.value("Minutes to stop 1") == "200" and tab.value("Minutes to the finish") == "160"
    tab.click("Save")
    expect tab.address() == convoy.address()
    expect convoy.run().details.route.total_minutes() == 540
  })
}

test "removing stops doesn't shorten the road, even once a stretch is too long to save" {
  play(() => {
    convoy = new_convoy()
    tab = edit_form(convoy)
    tab.type("Minutes to stop 1", "1,400")
    tab.click("Remove stop 1")
    tab.click("Remove stop 1")
    expect tab.value("Minutes to stop 1") == "1580"
    tab.click("Save")
    expect tab.is_visible("Enter from 1 to 1,440 minutes.")
    expect convoy.run().details.route == stuart_highway()
  })
}

test "a removed stop's minutes aren't lost in a new row that's still blank" {
  play(() => {
    convoy = new_convoy()
    tab = edit_form(convoy)
    tab.click("Add a stop before stop 2")
    tab.click(each("Remove stop 1", "Remove stop 2"))
    tab.click("Remove stop 1")
    expect tab.value("Stop 1") == "Glendambo" and tab.value("Minutes to stop 1") == "200"
  })
}

test "a removed stop's minutes aren't lost if they were mistyped" {
  play(() => {
    convoy = new_convoy()
    tab = edit_form(convoy)
    tab.type("Minutes to stop 1", "2h")
    tab.click("Remove stop 1")
    expect tab.value("Minutes to stop 1") == "2h + 80"
    tab.click("Save")
    expect convoy.run().details.route == stuart_highway()
  })
}

test "a removed stop's minutes don't stand in for a stretch that hasn't been entered" {
  play(() => {
    tab = signed_in("admin").open_tab("/runs/new")
    fill_in(tab)
    tab.type("Minutes to the finish", "")
    tab.click("Remove stop 2")
    tab.click("Create run")
    expect tab.address() == "/runs/new" and tab.value("Minutes to the finish") == "75 +"
  })
}

test "a stray minus in a removed stop's minutes doesn't shorten the next stretch" {
  play(() => {
    convoy = new_convoy()
    tab = edit_form(convoy)
    tab.type("Minutes to stop 2", "-80")
    tab.click("Remove stop 2")
    expect tab.value("Minutes to stop 2") == "-80 + 100"
  })
}

// What a field for minutes may hold, and the drive that it stands for.
table Entry | typed: Str | minutes: Int? {
  valid     | "90"       | 90
  too_many  | "1441"     | none
  zero      | "0"        | none
  negative  | "-30"      | none
  mistyped  | "2h"       | none
  blank     | ""         | none
}

test "removing a stop only gives a stretch that can be saved if both drives are known" {
  set_time_limit(120s)
  play(() => {
    convoy = quick_convoy()
    tab = edit_form(convoy)
    (removed, next) = (Entry.all[each(0..Entry.all.size)], Entry.all[each(0..Entry.all.size)])
    tab.type("Minutes to stop 1", removed.typed)
    tab.type("Minutes to stop 2", next.typed)
    tab.click("Remove stop 1")
    tab.click("Save")

    route = copy convoy.run().details.route
    if removed.minutes is some(first) and next.minutes is some(second) {
      expect route.name_of(1) == "Glendambo" and route.minutes_between(0, 1) == first + second
    } else {
      expect route == stuart_highway()
    }
  })
}

// ## A stop whose minutes are blank

test "a saved stop can't be removed until its minutes are entered" {
  play(() => {
    convoy = new_convoy()
    tab = edit_form(convoy)
    name = each("Ingomar", "")
    tab.type("Stop 3", name)
    tab.type("Minutes to stop 3", each("", " "))
    expect not tab.is_visible(asking)
    tab.click("Remove stop 3")
    expect tab.value("Stop 3") == name and asks_for_minutes(tab, 3)
    expect tab.is_focused("Minutes to stop 3")

    tab.type("Minutes to stop 3", "100")
    expect not tab.is_visible(asking)
    tab.click("Remove stop 3")
    expect tab.value("Stop 3") == "Coober Pedy" and tab.value("Minutes to stop 3") == "180"
    tab.click("Save")
    expect convoy.run().details.route.total_minutes() == 540
    expect drawn_stops(tab) == ["Glendambo", "Coober Pedy"]
  })
}

test "a copied stop needs its minutes even after a reload, and a row that was added doesn't" {
  play(() => {
    convoy = new_convoy()
    tab = run_again(convoy)
    tab.type("Minutes to stop 3", "")
    tab.reload()
    tab.click("Remove stop 3")
    expect tab.value("Stop 3") == "Ingomar" and asks_for_minutes(tab, 3)

    tab.type("Minutes to stop 3", "100")
    tab.click("Add a stop before stop 3")
    tab.type("Stop 3", "Bon Bon")
    if each(false, true) { tab.reload() }
    tab.click("Remove stop 3")
    expect tab.value("Stop 3") == "Ingomar" and not tab.is_visible(asking)
    tab.type("Leaves on", "2027-03-11")
    tab.click("Create run")
    expect convoy.later_run().details.route.total_minutes() == 540
  })
}

test "the minutes of the stop before don't stand in for a saved stop's own" {
  play(() => {
    convoy = quick_convoy()
    tab = edit_form(convoy)
    tab.type("Minutes to stop 4", "")
    tab.click("Remove stop 3")
    tab.click("Remove stop 3")
    expect tab.value("Stop 3") == "Coober Pedy" and tab.value("Minutes to stop 3") == "100 +"
    expect asks_for_minutes(tab, 3)
  })
}

test "a row counts as added until it's saved, even if someone else's edit comes in" {
  play(() => {
    convoy = quick_convoy()
    tab = edit_form(convoy)
    for _ in 0..2 { tab.click("Add a stop") }
    tab.type("Stop 6", "Rest area")
    tab.type("Minutes to stop 6", "25")
    later = fuel_run(date: "2027-03-09")
    _ = convoy.dee.send(Server.runs.update(convoy.id, Edit.of(fuel_run(), later)))
    expect becomes_true(20s, () => tab.value("Leaves on") == "2027-03-09")
    tab.click("Remove stop 7")
    for _ in 0..2 { tab.click("Save") }  // The first press only points out what has changed.

    tab.click("Edit")
    tab.type("Minutes to stop 6", "")
    tab.click("Remove stop 6")
    expect tab.value("Stop 6") == "Rest area" and asks_for_minutes(tab, 6)
  })
}

// ## Minutes that pass through an added row

test "an added row that was given a saved stop's minutes asks for them once it's cleared" {
  play(() => {
    convoy = new_convoy(fuel_run(stuart_highway(most_stops: 5)))
    tab = edit_form(convoy)
    tab.click("Add a stop before stop 2")
    tab.type("Minutes to stop 2", "30")
    tab.type("Minutes to stop 3", "50")
    tab.click("Remove stop 1")
    expect tab.value("Minutes to stop 1") == "150" and tab.count(css(".remark")) == 0
    tab.type("Minutes to stop 1", "")
    tab.click("Remove stop 1")
    expect tab.value("Stop 2") == "Glendambo" and asks_for_minutes(tab, 1)

    tab.type("Minutes to stop 1", "150")
    tab.click("Remove stop 1")
    tab.click("Save")
    route = copy convoy.run().details.route
    expect route.name_of(1) == "Glendambo" and route.minutes_between(0, 1) == 200
    expect route.total_minutes() == 540
    expect drawn_stops(tab) == ["Glendambo", "Coober Pedy"]
  })
}

test "a blank row passes on a copied stop's minutes, and asks for them if it's cleared and reloaded" {
  play(() => {
    convoy = new_convoy()
    tab = run_again(convoy)
    tab.click("Add a stop before stop 2")
    tab.click("Remove stop 1")
    expect tab.value("Minutes to stop 1") == "120 +"
    is_cleared = each(false, true)
    if is_cleared { tab.type("Minutes to stop 1", "") }
    if each(false, true) { tab.reload() }

    tab.click("Remove stop 1")
    if is_cleared {
      expect tab.value("Stop 2") == "Glendambo" and asks_for_minutes(tab, 1)
    } else {
      expect tab.value("Stop 1") == "Glendambo" and tab.value("Minutes to stop 1") == "200"
    }
  })
}

test "a row that was cleared of one saved stop's minutes still asks when it's given another's" {
  play(() => {
    convoy = new_convoy()
    tab = edit_form(convoy)
    tab.click("Add a stop")
    tab.click("Remove stop 5")
    expect tab.value("Minutes to stop 5") == "100 +"
    tab.type("Minutes to stop 5", "")
    tab.click("Remove stop 4")
    expect tab.value("Minutes to stop 4") == "80 +"
    tab.click("Remove stop 4")
    expect tab.value("Minutes to stop 4") == "80 +" and asks_for_minutes(tab, 4)

    tab.type("Minutes to stop 4", "180")
    tab.click("Remove stop 4")
    tab.click("Save")
    route = copy convoy.run().details.route
    expect route.stops.map(stop => Text(stop.name)) == ["Pimba", "Glendambo", "Ingomar"]
    expect route.final_minutes == 240 and figure(tab, "Driving") == ["9h", "not counting breaks"]
  })
}

test "a cleared row goes at once if it only ever had minutes that were typed in added rows" {
  play(() => {
    convoy = quick_convoy()
    tab = edit_form(convoy)
    for _ in 0..2 { tab.click("Add a stop before stop 2") }
    tab.type("Minutes to stop 2", "30")
    tab.click("Remove stop 2")
    tab.type("Minutes to stop 2", "")
    tab.click("Remove stop 2")
    expect tab.value("Stop 2") == "Glendambo" and tab.value("Minutes to stop 2") == "80"
  })
}

// ## Any run of slips

// How far along the road each place that came with the run really is.
table saved_distance(place: Str) -> Int? {
  "Pimba"       => 120
  "Glendambo"   => 200
  "Ingomar"     => 300
  "Coober Pedy" => 380
  "Cadney Park" => 480
  "Marla"       => 540
  else          => none
}

// An added row is named after its distance, as in "Mile 125".
fn true_distance(place: Str) -> Int {
  saved_distance(place) else place.strip_prefix("Mile ")?.to_int() else panic("no such place")
}

// With so few, one step often meets what another has left.
type RowNumber = Int where 1 <= it <= 3

// None of these types minutes that would move a place.
pub type Slip =
  | clear(RowNumber)
  | remove(RowNumber)
  | add_before(RowNumber)
  | split(RowNumber)
  | reload

pub type Slips = List<Slip> where it.size <= 8
pub type Form = editing | copying | copying_a_run_that_changes

fn names_in(tab: BrowserTab) -> List<Text> {
  List.filled_by(row_count(tab), i => tab.value("Stop {i + 1}"))
}

// The true distances at the two ends of the stretch that leads to this row.
fn stretch_to(names: [Text], row: Int) -> (Int, Int) {
  (if row == 1 { 0 } else { true_distance(names[row - 2]) }, true_distance(names[row - 1]))
}

fn make_slip(tab: BrowserTab, slip: Slip) {
  names = names_in(tab)
  match slip {
    :clear(row) if row <= names.size => {
      // README.md gives the limit: a row that has only the minutes typed in it can lose them.
      (from, to) = stretch_to(names, row)
      if stuart_highway().stops.any(stop => from < true_distance(stop.name) <= to) {
        tab.type("Minutes to stop {row}", "")
      }
    }
    :remove(row) if row <= names.size => tab.click("Remove stop {row}")
    :add_before(row) if row <= names.size => {
      tab.click("Add a stop before stop {row}")
      tab.type("Stop {row}", "Mile {stretch_to(names, row).0}")
    }
    :split(row) if row <= names.size => {
      minutes = tab.value("Minutes to stop {row}").to_int() else return
      if minutes <= 5 { return }
      tab.click("Add a stop before stop {row}")
      tab.type("Stop {row}", "Mile {stretch_to(names, row).0 + 5}")
      tab.type("Minutes to stop {row}", "5")
      tab.type("Minutes to stop {row + 1}", "{minutes - 5}")
    }
    :reload => {
      tab.reload()
      continue_if_asked(tab)
    }
    else => {}
  }
}

// Removes the added rows, and types the true minutes in just the fields that the form asks for or
// would refuse.
fn tidy_up(tab: BrowserTab) {
  names = names_in(tab)
  for i, name in reverse names {
    if saved_distance(name) is not none { continue }
    tab.click("Remove stop {i + 1}")
    if asks_for_minutes(tab, i + 1) {
      (from, to) = stretch_to(names, i + 1)
      tab.type("Minutes to stop {i + 1}", "{to - from}")
      tab.click("Remove stop {i + 1}")
    }
  }

  var behind = 0
  for i, name in names_in(tab) + ["Marla"] {
    distance = saved_distance(name) else panic("an added row wouldn't go")
    field = if name == "Marla" { "Minutes to the finish" } else { "Minutes to stop {i + 1}" }
    if tab.value(field).to_int() is none { tab.type(field, "{distance - behind}") }
    behind = distance
  }
}

fn expect_true_distances(form: Form, slips: [Slip]) {
  convoy = quick_convoy()
  address = if form is :editing { convoy.edit_address() } else { convoy.copy_address() }

  tab = convoy.dee.open_tab(address)
  tab.type("Leaves on", "2027-03-11")
  if form is :copying_a_run_that_changes {
    no_stops = fuel_run(Route { ..stuart_highway(), stops: [], final_minutes: 540 })
    _ = convoy.dee.send(Server.runs.update(convoy.id, Edit.of(fuel_run(), no_stops)))
    tab.reload()
    continue_if_asked(tab)
    expect names_in(tab).size == 5
  }

  for slip in slips { make_slip(tab, slip) }
  tidy_up(tab)
  tab.click(if form is :editing { "Save" } else { "Create run" })
  expect tab.is_visible("Post plan")

  saved = copy (convoy.dee.send(Server.overviews.current()).last() else never).details.route
  for place in 1..=saved.end() {
    expect saved.minutes_between(0, place) == saved_distance(saved.name_of(place))
  }
}

test "whatever is cleared and removed, the places that are left are as far along as ever" (
  form: Form,
  slips: Slips,
) {
  set_time_limit(120s)
  play(() => expect_true_distances(form, slips))
}

// Drawn slips seldom get this far, so this tries every way on from there.
test "a stop's minutes aren't lost, whichever added rows they pass through" {
  set_time_limit(120s)
  play(() => {
    adding: Slip = each(:add_before(3), :split(3))

    // That leaves Pimba, an added row that has Glendambo's minutes, and another added row.
    var slips: List<Slip> = [adding, adding, :remove(2)]
    for _ in 0..2 {
      slips.push(each(:clear(2), :remove(1), :remove(2), :add_before(2)))
    }

    if each(false, true) { slips.push(:clear(1)) }
    expect_true_distances(:editing, slips)
  })
}
