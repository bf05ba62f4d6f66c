// Leaves a form before it's sent, and comes back to it.
import test_tabs { BrowserTab }
import server/scenarios { TestClient }

pub type Absence = reloading | going_back | following_links | closing_the_tab

// These return to the same visit, which is as much as an edit to a saved run has to outlast.
pub type ReloadOrBack = Absence where it == :reloading or it == :going_back

// Call this and `come_back` separately to have something happen meanwhile.
pub fn leave(tab: BrowserTab, absence: Absence) {
  match absence {
    :reloading => {}
    :going_back | :following_links => tab.click("People")
    :closing_the_tab => tab.close()
  }
}

pub fn come_back(tab: BrowserTab, absence: ReloadOrBack) {
  if absence is :going_back { tab.back() } else { tab.reload() }
}

pub fn leave_and_come_back(tab: BrowserTab, absence: ReloadOrBack) {
  leave(tab, absence)
  come_back(tab, absence)
}

// Leaves a new run's form, and returns the tab in which it's open again, with its draft.
pub fn resume_draft(tab: BrowserTab, absence: Absence, dispatcher: TestClient) -> BrowserTab {
  address = tab.address()
  leave(tab, absence)
  var resumed = tab
  match absence {
    :reloading | :going_back => come_back(tab, absence)
    :following_links => tab.visit(address)
    :closing_the_tab => resumed = dispatcher.open_tab(address)
  }

  continue_if_asked(resumed)
  resumed
}

// A draft waits for this if the run that it was copied from has changed.
pub fn continue_if_asked(tab: BrowserTab) {
  if tab.is_visible("Continue here") { tab.click("Continue here") }
}
