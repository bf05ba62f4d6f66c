// What the convoy thinks of every stop, whether or not it's in the plan.
import fields
import extra/data_table { column, Query }
import ../../share/route { max_stops, Place }
import ../../src/overviews { Overview }
import ./labels { PlanBadge, Points }
import ./wording { average, duration }

data StopRow {
  place: Place,
  name: Text,
  number_in_plan: Int?,
  minutes: Int,
  food: F64?,
  showers: F64?,
  shade: F64?,
  drivers: Int,
  points: Int,
}

StopRow is fields.Fields

fn StopRow.new(run: Overview, place: Place) -> StopRow {
  tally = run.tallies[place - 1]
  StopRow {
    place,
    name: run.details.route.name_of(place),
    number_in_plan: (run.plan else []).find(place).map(index => index + 1),
    minutes: run.details.route.minutes_between(0, place),
    food: tally.food.average(),
    showers: tally.showers.average(),
    shade: tally.shade.average(),
    drivers: tally.drivers,
    points: tally.points(),
  }
}

pub view ScoreTable(run: Overview) {
  // One page holds every stop. A table with no pages has fixed widths, which don't fit a tablet.
  var query = Query { page_size: max_stops }
  live rows = List.filled_by(run.tallies.size, i => StopRow(run, i + 1))
  live columns = [
    column("name", "Place", cell_class: "wrap"),
    column("number_in_plan", "In plan", cell_class: "card-top"),
    column("minutes", "From the start"),
    column("food", "Food"),
    column("showers", "Showers"),
    column("shade", "Shade"),
    column("drivers", "Scored by"),
    column("points", "Points"),
  ]
  live table = data_table.table(
    @rows,
    row => "{row.place}",
    @columns,
    query: @query,
    default_sort: "minutes",
    on.query: @query = value,
  )

  <p class="muted">
    "Each star above three earns a stop a point, and each star below three costs it one. "
    "Of the plans that fit, the one with the most points is suggested."
  </p>
  <data_table.Table
    table={@table}
    class="in-pane"
    label="The convoy's scores"
    empty="This route has no stops."
  >
    view cell(row, field) {
      match field {
        "number_in_plan" => if row.number_in_plan is some(number) { <PlanBadge number={number}/> }
        "minutes" => "{duration(row.minutes)}"
        "food" => "{average(row.food)}"
        "showers" => "{average(row.showers)}"
        "shade" => "{average(row.shade)}"
        "drivers" => "{row.drivers} of {run.crew.size}"
        "points" => <Points points={row.points}/>
        else => <strong>{row.name}</strong>
      }
    }
  </data_table.Table>
}
