// The fields of a run, with a preview that says whether a plan would fit.
import editing { Draft }
import ../../share/route { Timetable }
import ../../src/runs { Details }
import ./baseline { Baseline }
import ./layout { Field }
import ./minutes_field { MinutesField }
import ./road_fields { RoadFields }
import ./run_preview { Preview }

// A new run has no baseline. baseline.stet says why its parts are used as keys.
pub view RunFields(edit details: Draft<Details>, baseline: Baseline? = none) {
  live road_key = baseline?.road

  <div class="columns">
    <section class="stack">
      <h2>"The run"</h2>
      <Field label="Name" value={edit @details.title} required placeholder="Diesel to the Alice"/>
      <Field label="Leaves on" type="date" value={edit @details.date} required/>
      <Field label="Leaves at (local time)" type="time" value={edit @details.leaves_at} required/>
      <h2>"The limits"</h2>
      <MinutesField label="Longest leg, in minutes" minutes={edit @details.route.longest_leg}/>
      <Field
        label="Most stops"
        inputmode="numeric"
        value={edit @details.route.most_stops}
        required
      />
      <TimetableFields timetable={edit @details.route.timetable} baseline={baseline}/>
    </section>
    <section class="wide stack">
      <h2>"The road"</h2>
      <p class="muted">
        "List every place where the convoy could pull in, with the drive to each from the one before."
      </p>
      <RoadFields key={@road_key} route={edit @details.route} baseline={baseline}/>
    </section>
  </div>
  if @details.route.value() is some(route) { <Preview route={route}/> }
}

view TimetableFields(edit timetable: Draft<Timetable?>, baseline: Baseline?) {
  <label>
    <input key={baseline?.timetable} type="checkbox" role="switch" checked={edit @timetable}/>
    "Timetable"
  </label>
  if @timetable.is_on() {
    <small class="muted">
      "Enter these times in minutes, and tick the stops where the convoy can sleep."
    </small>
    <MinutesField label="Minutes at a break" minutes={edit @timetable.break_minutes}/>
    <MinutesField label="Most driving in a day" minutes={edit @timetable.longest_day}/>
    <MinutesField label="Shortest night's rest" minutes={edit @timetable.shortest_rest}/>
    <Field label="Most nights" inputmode="numeric" value={edit @timetable.most_nights} required/>
  } else {
    <small class="muted">
      "Turn this on to plan nights and arrival times. Until then, “Can sleep here” does nothing."
    </small>
  }
}
