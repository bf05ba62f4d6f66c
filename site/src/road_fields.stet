// The road in the run form, with a row for each stop.
import editing { Draft }
import icons { Icon }
import text_search
import unicode
import ../../share/route { max_stops, Minutes, Route, Stop }
import ./layout { Field }
import ./minutes_field { minutes_text, MinutesField }
import ./road { Road }

pub view RoadFields(edit route: Draft<Route>, began_with: Road?) {
  var refused_id: Int? = none  // the last stop whose removal was refused
  live is_full = @route.stops.size >= max_stops

  fn insert_stop(index: Int) {
    var stop = Draft<Stop>.blank()
    id = new_stop_id()
    stop.id.set(id)
    mark(edit stop, :added)
    @route.stops.insert(index, stop)
    Window.focus("stop-{id}")
  }

  // Scores are kept by id, so with a new one the stop has none.
  fn make_different_place(index: Int) {
    id = new_stop_id()
    @route.stops[index].id.set(id)
    @route.stops[index].can_sleep.set(false)
    @route.stops[index].must_stop.set(false)
    Window.focus("stop-{id}")
  }

  // The road is no shorter without the stop, so its minutes go to the next stretch. Dropping them
  // would let through a leg that's really over the limit.
  fn remove_stop(index: Int) {
    if needs_minutes(@route.stops[index]) {
      @refused_id = @route.stops[index].id.value()
      Window.focus("minutes-{@refused_id else 0}")
      return
    }

    removed = @route.stops.remove(index)
    extra = minutes_text(removed.minutes)
    if index < @route.stops.size {
      edit next = @route.stops[index]
      match kind_of(next) {
        :added if kind_of(removed) is not :added => mark(edit next, :carrying)
        :carrying if needs_minutes(next) => mark(edit next, :owing)
        else => {}
      }

      lengthen(edit next.minutes, extra)
    } else {
      lengthen(edit @route.final_minutes, extra)
    }
  }

  <ol class="places">
    <li class="terminal"><Field label="Start" value={edit @route.origin} required/></li>
    for i, stop in @route.stops {
      <li>
        <Field
          label="Stop {i + 1}"
          id="stop-{stop.id.value() else 0}"
          value={edit @route.stops[i].name}
          required
        />
        <MinutesField
          label="Minutes to stop {i + 1}"
          id="minutes-{stop.id.value() else 0}"
          minutes={edit @route.stops[i].minutes}
        />
        <div class="tools">
          <button
            type="button"
            class="ghost icon"
            aria-label="Add a stop before stop {i + 1}"
            data-tip="Add a stop before this one"
            disabled={@is_full}
            on.click={insert_stop(i)}
          >
            <Icon name={icons.between_horizontal_start}/>
          </button>
          <button
            type="button"
            class="ghost icon"
            aria-label="Remove stop {i + 1}"
            data-tip="Remove, and add its minutes to the next stretch"
            on.click={remove_stop(i)}
          >
            <Icon name={icons.x}/>
          </button>
        </div>
        <div class="ticks">
          <Tick label="Can sleep here" number={i + 1} is_ticked={edit @route.stops[i].can_sleep}/>
          <Tick label="Must stop" number={i + 1} is_ticked={edit @route.stops[i].must_stop}/>
        </div>
        if stop.id.value() == @refused_id and needs_minutes(stop) {
          <p class="remark danger" role="alert">
            "Enter the minutes first, so that they can be added to the next stretch."
          </p>
        }
        if began_with is some(road) and kind_of(stop) is :saved {
          <ScoresRemark stop={stop} saved={road.stops} on.different={make_different_place(i)}/>
        }
      </li>
    }
    <li class="adding">
      <button type="button" disabled={@is_full} on.click={insert_stop(@route.stops.size)}>
        <Icon name={icons.plus}/>
        "Add a stop"
      </button>
    </li>
    <li class="terminal">
      <Field label="Finish" value={edit @route.destination} required/>
      <MinutesField label="Minutes to the finish" minutes={edit @route.final_minutes}/>
    </li>
  </ol>
}

view Tick(label: Str, number: Int, edit is_ticked: Draft<Bool>) {
  <label>
    <input type="checkbox" aria-label="{label}, at stop {number}" checked={edit @is_ticked}/>
    {label}
  </label>
}

// Says what will become of a saved stop's scores, once it has been renamed.
view ScoresRemark(stop: Draft<Stop>, saved: List<Stop>, on.different) {
  if saved.first_where(it => it.id == stop.id.value()) is some(was) {
    if stop.name.value() is some(name)
        and not text_search.equals_no_case(unicode.trim(name), unicode.trim(was.name)) {
      <p class="remark row">
        <span role="status">"It keeps the scores given to {was.name}."</span>
        <button type="button" class="small" on.click={on.different()}>
          "It's a different place"
        </button>
      </p>
    }
  } else {
    <p class="remark" role="status">"As a different place, it will be unscored once you save."</p>
  }
}

fn new_stop_id() -> Int { Random.below(1 << 50) }

type RowKind =
  // It came with the run that's being edited or copied. The others were added in this form.
  | saved
  | added     // It has no saved stop's minutes.
  | carrying  // It has been given a saved stop's minutes.
  | owing     // Those had been cleared when it was given more.

// An added row has its kind as the text of its id, which no field shows. Being in the draft, that
// outlasts a reload, even if the run that's being copied has changed. It isn't saved.
fn mark(edit stop: Draft<Stop>, kind: RowKind) {
  id = stop.id.value() else panic("a row has no id")
  editing.enter(edit stop.id, "{id}", shown: kind.name)
}

fn kind_of(stop: Draft<Stop>) -> RowKind { RowKind.from_name(stop.id.text()) else :saved }

// Whether removing it would lose a drive that came with the run. A field that reads "75 +" has only
// the minutes of the stop before, so whatever it had of its own is still missing.
fn needs_minutes(stop: Draft<Stop>) -> Bool {
  typed = minutes_text(stop.minutes)
  match kind_of(stop) {
    :added => false
    :carrying => typed.is_empty()
    :saved | :owing => typed.is_empty() or typed.ends_with(" +")
  }
}

// This works on the fields' text, so that minutes which are too many or mistyped aren't dropped,
// but stay for the form to refuse.
fn lengthen(edit stretch: Draft<Minutes>, extra: Str) {
  editing.enter(edit stretch, typed_sum(extra, minutes_text(stretch)))
}

// An added row that was left blank adds nothing. A stretch that stays has to be filled in, so a
// blank one becomes "75 +".
fn typed_sum(removed: Str, staying: Str) -> Text {
  extra = removed.strip_suffix(" +") else removed
  if extra.is_empty() { return staying }
  if extra.to_int() is some(a) and staying.to_int() is some(b) and a > 0 and b > 0 {
    return "{i128(a) + b}"
  }

  "{extra} + {staying}".trim()
}
