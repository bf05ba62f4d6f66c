// The road in the run form, with a row for each stop.
import editing { Draft }
import icons { Icon }
import text_search
import unicode
import ../../share/route { max_stops, Route, Stop }
import ./baseline { Baseline }
import ./layout { Field }
import ./minutes_field { MinutesField }
import ./stop_removal { came_with_the_run, can_remove, new_row, remove_row }

pub view RoadFields(edit route: Draft<Route>, baseline: Baseline?) {
  var refused_id: Int? = none  // the last stop whose removal was refused
  live is_full = @route.stops.size >= max_stops

  fn insert_stop(index: Int) {
    id = new_stop_id()
    @route.stops.insert(index, new_row(id))
    Window.focus("stop-{id}")
  }

  // Scores are kept by id, so with a new one the stop has none.
  fn make_different_place(index: Int) {
    id = new_stop_id()
    @route.stops[index].id.set(id)
    @route.stops[index].can_sleep.set(false)
    @route.stops[index].must_stop.set(false)
    Window.focus("stop-{id}")
  }

  fn remove_stop(index: Int) {
    if can_remove(@route.stops[index]) { return remove_row(edit @route, index) }
    @refused_id = @route.stops[index].id.value()
    Window.focus("minutes-{@refused_id else 0}")
  }

  <ol class="places">
    <li class="terminal"><Field label="Start" value={edit @route.origin} required/></li>
    for i, stop in @route.stops {
      <li>
        <Field
          label="Stop {i + 1}"
          id="stop-{stop.id.value() else 0}"
          value={edit @route.stops[i].name}
          required
        />
        <MinutesField
          label="Minutes to stop {i + 1}"
          id="minutes-{stop.id.value() else 0}"
          minutes={edit @route.stops[i].minutes}
        />
        <div class="tools">
          <button
            type="button"
            class="ghost icon"
            aria-label="Add a stop before stop {i + 1}"
            data-tip="Add a stop before this one"
            disabled={@is_full}
            on.click={insert_stop(i)}
          >
            <Icon name={icons.between_horizontal_start}/>
          </button>
          <button
            type="button"
            class="ghost icon"
            aria-label="Remove stop {i + 1}"
            data-tip="Remove, and add its minutes to the next stretch"
            on.click={remove_stop(i)}
          >
            <Icon name={icons.x}/>
          </button>
        </div>
        <div class="ticks">
          <Tick label="Can sleep here" number={i + 1} is_ticked={edit @route.stops[i].can_sleep}/>
          <Tick label="Must stop" number={i + 1} is_ticked={edit @route.stops[i].must_stop}/>
        </div>
        if stop.id.value() == @refused_id and not can_remove(stop) {
          <p class="remark danger" role="alert">
            "Enter the minutes first, so that they can be added to the next stretch."
          </p>
        }
        if baseline is some(began) and came_with_the_run(stop) {
          <ScoresRemark
            stop={stop}
            saved={began.road.stops}
            on.different={make_different_place(i)}
          />
        }
      </li>
    }
    <li class="adding">
      <button type="button" disabled={@is_full} on.click={insert_stop(@route.stops.size)}>
        <Icon name={icons.plus}/>
        "Add a stop"
      </button>
    </li>
    <li class="terminal">
      <Field label="Finish" value={edit @route.destination} required/>
      <MinutesField label="Minutes to the finish" minutes={edit @route.final_minutes}/>
    </li>
  </ol>
}

view Tick(label: Str, number: Int, edit is_ticked: Draft<Bool>) {
  <label>
    <input type="checkbox" aria-label="{label}, at stop {number}" checked={edit @is_ticked}/>
    {label}
  </label>
}

// Says what will become of a saved stop's scores, once it has been renamed.
view ScoresRemark(stop: Draft<Stop>, saved: List<Stop>, on.different) {
  if saved.first_where(it => it.id == stop.id.value()) is some(was) {
    if stop.name.value() is some(name)
        and not text_search.equals_no_case(unicode.trim(name), unicode.trim(was.name)) {
      <p class="remark row">
        <span role="status">"It keeps the scores given to {was.name}."</span>
        <button type="button" class="small" on.click={on.different()}>
          "It's a different place"
        </button>
      </p>
    }
  } else {
    <p class="remark" role="status">"As a different place, it will be unscored once you save."</p>
  }
}

fn new_stop_id() -> Int { Random.below(1 << 50) }
