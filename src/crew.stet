// Which drivers are on a run.
import calls
import server/backend { Staff, Tx }
import server/members { Member }
import ./access
import ./account
import ./roles { Role }
import ./state { database, State }

// Anyone can join under any name, so a dispatcher is shown the email address too.
pub data Driver { key id: Text, name: Text, email: Text }

export query drivers(_: Staff) -> List<Driver> {
  database.members().list().items.filter(can_be_assigned).map(member => Driver {
    id: member.id,
    name: account.name_of(database.state(), member.id),
    email: member.name,
  })
}

fn can_be_assigned(member: Member) -> Bool {
  member.role == Role.driver.rank() and not member.disabled
}

// The ids of a run's drivers whose accounts are disabled. That's kept out of the run's overview,
// which its drivers are sent too.
export query disabled(staff: Staff, id: Text) -> List<Text> {
  access.run_to_manage(database.state(), staff, id).driver_ids
    .filter(driver_id => database.members().get(driver_id)?.disabled == true)
}

export mutation assign(staff: Staff, edit db: State, edit tx: Tx, id: Text, driver_id: Text) {
  var run = access.run_to_manage(db, staff, id)
  if run.driver_ids.has(driver_id) { return }
  if not (tx.members.get(driver_id) is some(member) and can_be_assigned(member)) {
    fail calls.invalid("That person isn't a driver, or their account is disabled.")
  }

  run.driver_ids.push(driver_id)
  db.runs.put(id, run)
}

export mutation take_off(staff: Staff, edit db: State, id: Text, driver_id: Text) {
  claim if succeeds {
    db.runs.row(id) is some(saved) and not saved.driver_ids.has(driver_id)
  }

  // The other drivers stay on, so their stars still count.
  claim if succeeds and (old db).runs.row(id) is some(before) and db.runs.row(id) is some(saved) {
    every other in before.driver_ids { other == driver_id or saved.driver_ids.has(other) }
  }

  var run = access.run_to_manage(db, staff, id)
  run.take_off(driver_id)
  db.runs.put(id, run)
}

// For someone whose account is being removed, who would otherwise be left as a driver with no name.
pub fn take_off_every_run(edit db: State, driver_id: Str) {
  for id in db.runs.all().keys() {
    var run = db.runs.get(id) else continue
    if not run.driver_ids.has(driver_id) { continue }
    run.take_off(driver_id)
    db.runs.put(id, run)
  }
}
