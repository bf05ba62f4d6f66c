// Opens the form for a run, fills it in, and reads it back.
import test_tabs { BrowserTab, css }
import ../../account { signed_in }
import ../../fixtures { Convoy }

pub fn edit_form(convoy: Convoy) -> BrowserTab { convoy.dee.open_tab(convoy.edit_address()) }

// Dee's, and the admin's in another browser.
pub fn two_edit_forms(convoy: Convoy) -> (BrowserTab, BrowserTab) {
  (edit_form(convoy), signed_in("admin").open_tab(convoy.edit_address()))
}

// The form for a new run that copies this one, reached from its menu.
pub fn run_again(convoy: Convoy) -> BrowserTab {
  tab = convoy.dee.open_tab(convoy.address())
  tab.click("More")
  tab.click("Run this route again")
  tab
}

// Types a whole run into a blank form.
pub fn fill_in(tab: BrowserTab) {
  tab.type("Name", "Cattle run")
  tab.type("Leaves on", "2027-03-05")
  tab.type("Leaves at (local time)", "06:00")
  tab.type("Longest leg, in minutes", "150")
  tab.type("Most stops", "1")
  tab.type("Start", "Katherine")
  for i, (name, minutes) in [("Pine Creek", "65"), ("Adelaide River", "75")] {
    tab.click("Add a stop")
    tab.type("Stop {i + 1}", name)
    tab.type("Minutes to stop {i + 1}", minutes)
  }

  tab.type("Finish", "Darwin")
  tab.type("Minutes to the finish", "85")
}

pub fn row_count(tab: BrowserTab) -> Int { tab.count(css(".tools")) }

pub table Tick | label: Str {
  can_sleep    | "Can sleep here"
  must_stop    | "Must stop"
}

// The checkbox in that stop's row.
pub fn tick(kind: Tick, number: Int) -> Text { "{kind.label}, at stop {number}" }

// The numbers of the stops that have this tick.
pub fn ticked(tab: BrowserTab, kind: Tick) -> List<Int> {
  List.filled_by(row_count(tab), i => i + 1).filter(number => tab.is_checked(tick(kind, number)))
}
