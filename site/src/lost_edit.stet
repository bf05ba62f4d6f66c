// Says which parts of an unsaved edit didn't outlast a reload or Back. Stet puts back what it can,
// a field at a time, but is silent about a tick, a removed row or a field that was hidden
// meanwhile. So this compares the form with the note that edit_note.stet keeps.
import editing { Draft }
import icons { Icon }
import router
import ../../src/runs { Details }
import ./edit_note { edit_note }
import ./form_parts { road_label }

pub view LostEdit(run_id: Text, draft: Draft<Details>, untouched: Details) {
  live note = edit_note(run_id, draft, untouched)
  live has_missing = not @note.missing.is_empty()
  live grace = grace_period(run_id, @has_missing)

  if @grace.is_over and @has_missing {
    <div class="alert warning lost-edit" role="alert">
      <Icon name={icons.triangle_alert}/>
      <div>
        <strong>"Unsaved changes were lost"</strong>
        <p>"These didn't come back. If you still want them, make them again before you save."</p>
        <ul>
          for label, text in @note.missing {
            <li>
              if label == road_label { "{label}" } else { "{label}: “{text}”" }
            </li>
          }
        </ul>
        <button type="button" class="small" on.click={@note.forget_missing()}>"Got it"</button>
      </div>
    </div>
  }
}

// Gives Stet a moment to put back what was typed, so that the notice doesn't flash.
helper grace_period(run_id: Text, has_missing: Bool) {
  pub var is_over = false

  // After Back, Stet fetches the run again before it puts anything back.
  task wait_for_typing_to_be_put_back {
    if router.arrival is :back_forward and has_missing {
      _ = await Server.runs.to_edit(run_id) catch _ { return }
    }

    await next_draw()
    @is_over = true
  }

  // If that's slow the notice shows meanwhile, since a save wouldn't have those changes.
  task give_up_waiting {
    await sleep(300ms)
    @is_over = true
  }
}
