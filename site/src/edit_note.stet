// A note of the changes that have been made in a run's edit form. It's kept in the tab's storage,
// so it outlasts a reload or Back even when the changes don't.
import editing { Draft }
import json
import router
import ../../src/runs { Details }
import ./form_parts { Parts, parts_of }

// Keeps the note up to date with the draft, and says what the draft is missing.
pub helper edit_note(run_id: Text, draft: Draft<Details>, untouched: Details) {
  // What was noted before the form opened, until the form is seen to have it.
  pub var missing = read_note(run_id)
  var last_seen = parts_of(draft)
  var is_stored = true
  live parts = parts_of(draft)

  task follow_changes {
    restart on @parts

    changes = updated(read_note(run_id), @last_seen, @parts, parts_of(Draft.of(untouched)))
    @is_stored = write_note(run_id, changes)
    @last_seen = @parts
    @missing.retain((label, text) => @parts.get(label) != text)
  }

  task ask_if_storage_is_full {
    run while not @is_stored

    await router.ask_before_leaving("This device can't keep your unsaved edit. Leave anyway?")
  }

  // Whatever has been entered since the form opened stays in the note.
  pub fn forget_missing() {
    var changes = read_note(run_id)
    changes.retain((label, text) => @missing.get(label) != text)
    _ = write_note(run_id, changes)
    @missing.clear()
  }
}

// Call this once the edit is saved or canceled.
pub fn forget_edit(run_id: Str) { _ = write_note(run_id, Parts()) }

// The changes to note, once the form has gone from `before` to `now`.
fn updated(take changes: Parts, before: Parts, now: Parts, untouched: Parts) -> Parts {
  for label, text in now {
    if text == before.get(label) { continue }

    // It has been changed back, or someone else's change has come in.
    if text == untouched.get(label) {
      _ = changes.swap_remove(label)
    } else {
      changes[label] = text
    }
  }

  changes
}

// ## Storage

fn storage_key(run_id: Str) -> Text { "unsaved edit {run_id}" }

// Returns false if the device wouldn't store them.
fn write_note(run_id: Str, changes: Parts) -> Bool {
  stored = if changes.is_empty() { none } else { some(json.encode(changes)) }
  Storage.set(:session, storage_key(run_id), stored) or changes.is_empty()
}

fn read_note(run_id: Str) -> Parts {
  stored = Storage.get(:session, storage_key(run_id)) else return Parts()
  json.decode<Parts>(stored) catch _ { Parts() }
}
