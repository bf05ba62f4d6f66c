// Says which parts of an unsaved edit didn't outlast a reload or Back. Stet puts back what it can,
// a field at a time, but is silent about a tick, a removed row or a field that was hidden
// meanwhile. So this keeps its own note of the changes, in the tab's storage, and compares the form
// with that.
import editing { Draft }
import icons { Icon }
import json
import router
import ../../src/runs { Details }
import ./form_parts { Parts, parts_of, road_label }

pub view LostEdit(run_id: Text, draft: Draft<Details>, untouched: Details) {
  var lost = noted_changes(run_id)  // until the form is seen to have them
  var last_seen = parts_of(draft)
  var is_settled = false
  var is_noted = true
  live parts = parts_of(draft)

  task follow_changes {
    restart on @parts

    (now, unchanged) = (@parts, parts_of(Draft.of(untouched)))
    var changes = noted_changes(run_id)
    for label, text in now {
      if text == @last_seen.get(label) { continue }

      // It has been changed back, or someone else's change has come in.
      if text == unchanged.get(label) {
        _ = changes.swap_remove(label)
      } else {
        changes[label] = text
      }
    }

    @is_noted = note_changes(run_id, changes)
    @last_seen = now
    @lost.retain((label, text) => now.get(label) != text)
  }

  // After Back, Stet fetches the run again before it puts anything back.
  task wait_for_typing_to_be_put_back {
    if router.arrival is :back_forward and not @lost.is_empty() {
      _ = await Server.runs.to_edit(run_id) catch _ { return }
    }

    await next_draw()
    @is_settled = true
  }

  // If that's slow the notice shows meanwhile, since a save wouldn't have those changes.
  task give_up_waiting {
    await sleep(300ms)
    @is_settled = true
  }

  task ask_if_storage_is_full {
    run while not @is_noted

    await router.ask_before_leaving("This device can't keep your unsaved edit. Leave anyway?")
  }

  fn dismiss() {
    var changes = noted_changes(run_id)
    changes.retain((label, text) => @lost.get(label) != text)
    _ = note_changes(run_id, changes)
    @lost.clear()
  }

  if @is_settled and not @lost.is_empty() {
    <div class="alert warning lost-edit" role="alert">
      <Icon name={icons.triangle_alert}/>
      <div>
        <strong>"Unsaved changes were lost"</strong>
        <p>"These didn't come back. If you still want them, make them again before you save."</p>
        <ul>
          for label, text in @lost {
            <li>
              if label == road_label { "{label}" } else { "{label}: “{text}”" }
            </li>
          }
        </ul>
        <button type="button" class="small" on.click={dismiss()}>"Got it"</button>
      </div>
    </div>
  }
}

// Call this once the edit is saved or canceled.
pub fn forget_edit(run_id: Str) { _ = note_changes(run_id, Parts()) }

fn storage_key(run_id: Str) -> Text { "unsaved edit {run_id}" }

// Returns false if the device wouldn't store them.
fn note_changes(run_id: Str, changes: Parts) -> Bool {
  stored = if changes.is_empty() { none } else { some(json.encode(changes)) }
  Storage.set(:session, storage_key(run_id), stored) or changes.is_empty()
}

fn noted_changes(run_id: Str) -> Parts {
  stored = Storage.get(:session, storage_key(run_id)) else return Parts()
  json.decode<Parts>(stored) catch _ { Parts() }
}
