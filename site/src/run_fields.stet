// The fields of a run, with a preview that says whether a plan would fit.
import editing { Draft }
import icons { Icon }
import text_search
import unicode
import ../../share/planner
import ../../share/route { max_stops, Minutes, Route, Stop, Timetable }
import ../../src/runs { Details }
import ./layout { Field }
import ./no_plan { NoPlan }
import ./road { Road }
import ./route_drawing { RouteDrawing }
import ./wording { duration, night_count }

// `began_with` is the saved road that's being edited, if there is one.
pub view RunFields(
  edit details: Draft<Details>,
  began_with: Road? = none,
  saved_timetable: Timetable? = none,
) {
  <div class="columns">
    <section class="stack">
      <h2>"The run"</h2>
      <Field label="Name" value={edit @details.title} required placeholder="Diesel to the Alice"/>
      <Field label="Leaves on" type="date" value={edit @details.date} required/>
      <Field label="Leaves at (local time)" type="time" value={edit @details.leaves_at} required/>
      <h2>"The limits"</h2>
      <MinutesField label="Longest leg, in minutes" minutes={edit @details.route.longest_leg}/>
      <Field
        label="Most stops"
        inputmode="numeric"
        value={edit @details.route.most_stops}
        required
      />
      <TimetableFields timetable={edit @details.route.timetable} saved={saved_timetable}/>
    </section>
    <section class="wide stack">
      <h2>"The road"</h2>
      <p class="muted">
        "List every place where the convoy could pull in, with the drive to each from the one before."
      </p>

      // After a reload or Back, the page puts back what was typed, a field at a time. The key keeps
      // it from doing so on a road that has changed since.
      <RoadFields key={began_with} route={edit @details.route} began_with={began_with}/>
    </section>
  </div>
  if @details.route.value() is some(route) { <Preview route={route}/> }
}

view TimetableFields(edit timetable: Draft<Timetable?>, saved: Timetable?) {
  var began_with = saved

  task follow_saved_timetable {
    run while @timetable.value() == saved
    restart on saved

    @began_with = saved
  }

  // Switching it off erases all four fields. The key keeps the page from putting that back after a
  // reload or Back, on a timetable that has changed since.
  <label>
    <input key={@began_with} type="checkbox" role="switch" checked={edit @timetable}/> "Timetable"
  </label>
  if @timetable.is_on() {
    <small class="muted">
      "Enter these times in minutes, and tick the stops where the convoy can sleep."
    </small>
    <MinutesField label="Minutes at a break" minutes={edit @timetable.break_minutes}/>
    <MinutesField label="Most driving in a day" minutes={edit @timetable.longest_day}/>
    <MinutesField label="Shortest night's rest" minutes={edit @timetable.shortest_rest}/>
    <Field label="Most nights" inputmode="numeric" value={edit @timetable.most_nights} required/>
  } else {
    <small class="muted">
      "Turn this on to plan nights and arrival times. Until then, “Can sleep here” does nothing."
    </small>
  }
}

view RoadFields(edit route: Draft<Route>, began_with: Road?) {
  var refused_id: Int? = none  // the last stop whose removal was refused
  live is_full = @route.stops.size >= max_stops

  fn insert_stop(index: Int) {
    var stop = Draft<Stop>.blank()
    id = new_stop_id()
    stop.id.set(id)
    mark(edit stop, :added)
    @route.stops.insert(index, stop)
    Window.focus("stop-{id}")
  }

  // Scores are kept by id, so with a new one the stop has none.
  fn make_different_place(index: Int) {
    id = new_stop_id()
    @route.stops[index].id.set(id)
    @route.stops[index].can_sleep.set(false)
    @route.stops[index].must_stop.set(false)
    Window.focus("stop-{id}")
  }

  // The road is no shorter without the stop, so its minutes go to the next stretch. Dropping them
  // would let through a leg that's really over the limit.
  fn remove_stop(index: Int) {
    if needs_minutes(@route.stops[index]) {
      @refused_id = @route.stops[index].id.value()
      Window.focus("minutes-{@refused_id else 0}")
      return
    }

    removed = @route.stops.remove(index)
    extra = typed_in(removed.minutes)
    if index < @route.stops.size {
      edit next = @route.stops[index]
      match kind_of(next) {
        :added if kind_of(removed) is not :added => mark(edit next, :carrying)
        :carrying if needs_minutes(next) => mark(edit next, :owing)
        else => {}
      }

      lengthen(edit next.minutes, extra)
    } else {
      lengthen(edit @route.final_minutes, extra)
    }
  }

  <ol class="places">
    <li class="terminal"><Field label="Start" value={edit @route.origin} required/></li>
    for i, stop in @route.stops {
      <li>
        <Field
          label="Stop {i + 1}"
          id="stop-{stop.id.value() else 0}"
          value={edit @route.stops[i].name}
          required
        />
        <MinutesField
          label="Minutes to stop {i + 1}"
          id="minutes-{stop.id.value() else 0}"
          minutes={edit @route.stops[i].minutes}
        />
        <div class="tools">
          <button
            type="button"
            class="ghost icon"
            aria-label="Add a stop before stop {i + 1}"
            data-tip="Add a stop before this one"
            disabled={@is_full}
            on.click={insert_stop(i)}
          >
            <Icon name={icons.between_horizontal_start}/>
          </button>
          <button
            type="button"
            class="ghost icon"
            aria-label="Remove stop {i + 1}"
            data-tip="Remove, and add its minutes to the next stretch"
            on.click={remove_stop(i)}
          >
            <Icon name={icons.x}/>
          </button>
        </div>
        <div class="ticks">
          <Tick label="Can sleep here" number={i + 1} is_ticked={edit @route.stops[i].can_sleep}/>
          <Tick label="Must stop" number={i + 1} is_ticked={edit @route.stops[i].must_stop}/>
        </div>
        if stop.id.value() == @refused_id and needs_minutes(stop) {
          <p class="remark danger" role="alert">
            "Enter the minutes first, so that they can be added to the next stretch."
          </p>
        }
        if began_with is some(road) and kind_of(stop) is :saved {
          <ScoresRemark stop={stop} saved={road.stops} on.different={make_different_place(i)}/>
        }
      </li>
    }
    <li class="adding">
      <button type="button" disabled={@is_full} on.click={insert_stop(@route.stops.size)}>
        <Icon name={icons.plus}/>
        "Add a stop"
      </button>
    </li>
    <li class="terminal">
      <Field label="Finish" value={edit @route.destination} required/>
      <MinutesField label="Minutes to the finish" minutes={edit @route.final_minutes}/>
    </li>
  </ol>
}

view Tick(label: Str, number: Int, edit is_ticked: Draft<Bool>) {
  <label>
    <input type="checkbox" aria-label="{label}, at stop {number}" checked={edit @is_ticked}/>
    {label}
  </label>
}

// Says what will become of a saved stop's scores, once it has been renamed.
view ScoresRemark(stop: Draft<Stop>, saved: List<Stop>, on.different) {
  if saved.first_where(it => it.id == stop.id.value()) is some(was) {
    if stop.name.value() is some(name)
        and not text_search.equals_no_case(unicode.trim(name), unicode.trim(was.name)) {
      <p class="remark row">
        <span role="status">"It keeps the scores given to {was.name}."</span>
        <button type="button" class="small" on.click={on.different()}>
          "It's a different place"
        </button>
      </p>
    }
  } else {
    <p class="remark" role="status">"As a different place, it will be unscored once you save."</p>
  }
}

fn new_stop_id() -> Int { Random.below(1 << 50) }

type RowKind =
  // It came with the run that's being edited or copied. The others were added in this form.
  | saved
  | added     // It has no saved stop's minutes.
  | carrying  // It has been given a saved stop's minutes.
  | owing     // Those had been cleared when it was given more.

// An added row has its kind as the text of its id, which no field shows. Being in the draft, that
// outlasts a reload, even if the run that's being copied has changed. It isn't saved.
fn mark(edit stop: Draft<Stop>, kind: RowKind) {
  id = stop.id.value() else panic("a row has no id")
  editing.enter(edit stop.id, "{id}", shown: kind.name)
}

fn kind_of(stop: Draft<Stop>) -> RowKind { RowKind.from_name(stop.id.text()) else :saved }

// Whether removing it would lose a drive that came with the run. A field that reads "75 +" has only
// the minutes of the stop before, so whatever it had of its own is still missing.
fn needs_minutes(stop: Draft<Stop>) -> Bool {
  typed = typed_in(stop.minutes)
  match kind_of(stop) {
    :added => false
    :carrying => typed.is_empty()
    :saved | :owing => typed.is_empty() or typed.ends_with(" +")
  }
}

// This works on the fields' text, so that minutes which are too many or mistyped aren't dropped,
// but stay for the form to refuse.
fn lengthen(edit stretch: Draft<Minutes>, extra: Str) {
  editing.enter(edit stretch, typed_sum(extra, typed_in(stretch)))
}

// A number comes without any commas that it was typed with.
pub fn typed_in(field: Draft<Minutes>) -> Text {
  if field.value() is some(minutes) { "{minutes}" } else { field.text().trim() }
}

// An added row that was left blank adds nothing. A stretch that stays has to be filled in, so a
// blank one becomes "75 +".
fn typed_sum(removed: Str, staying: Str) -> Text {
  extra = removed.strip_suffix(" +") else removed
  if extra.is_empty() { return staying }
  if extra.to_int() is some(a) and staying.to_int() is some(b) and a > 0 and b > 0 {
    return "{i128(a) + b}"
  }

  "{extra} + {staying}".trim()
}

// Shows the minutes as hours too, which makes a slip of the finger easier to see.
view MinutesField(label: Str, edit minutes: Draft<Minutes>, ...input) {
  <div>
    <label>
      {label}
      <span class="input">
        <input aria-label={label} inputmode="numeric" value={edit @minutes} required .../>
        if @minutes.value() is some(entered) {
          <span class="hours muted">{duration(entered)}</span>
        }
      </span>
    </label>
  </div>
}

view Preview(route: Route) {
  live plan = planner.best_plan(route, [])

  <div class="landscape stack">
    if @plan is some(stops) {
      <p role="status">
        <strong>"A plan fits. "</strong>
        "It's {duration(route.total_minutes())} of driving, and can be done with {stops.size.with_noun("stop", "stops")}"
        if route.timetable is not none { ", with {night_count(route, stops)}" }
        ". "
        "The drivers' scores will decide where the convoy pulls in"
        if route.has_a_must_stop() { ", apart from each “Must stop”" }
        "."
      </p>
    } else {
      <NoPlan route={route}/>
    }
    <RouteDrawing route={route} plan={@plan}/>
  </div>
}
