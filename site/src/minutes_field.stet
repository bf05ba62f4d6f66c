// A field for a number of minutes.
import editing { Draft }
import ../../share/route { Minutes }
import ./wording { duration }

// Shows the minutes as hours too, which makes a slip of the finger easier to see.
pub view MinutesField(label: Str, edit minutes: Draft<Minutes>, ...input) {
  <div>
    <label>
      {label}
      <span class="input">
        <input aria-label={label} inputmode="numeric" value={edit @minutes} required .../>
        if @minutes.value() is some(entered) {
          <span class="hours muted">{duration(entered)}</span>
        }
      </span>
    </label>
  </div>
}

// What's in the field, even if it's mistyped. A number comes without any commas that it was typed
// with.
pub fn minutes_text(field: Draft<Minutes>) -> Text {
  if field.value() is some(minutes) { "{minutes}" } else { field.text().trim() }
}
