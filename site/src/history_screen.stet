// Every run that has left.
import locale
import extra/data_table { column, DataTable }
import ../../src/overviews
import ./layout { Shell }
import ./wording { duration }

view HistoryScreen() at "/history" in Shell {
  live runs = await Server.overviews.history()
  live columns = [
    column("title", "Run"),
    column("date", "Left"),
    column("origin", "From"),
    column("destination", "To"),
    column("stops", "Posted stops", cell_class: "wrap"),
    column("minutes", "Driving", searchable: false),
  ]
  live table = data_table.table(@runs, run => run.id, @columns, default_sort: "-date")

  <title>"History"</title>
  <h1>"History"</h1>
  <DataTable table={@table} label="Past runs" empty="Runs are listed here once they've left.">
    view cell(run, field) {
      match field {
        "title" => <a class="row-link" href="/runs/{run.id}">{run.title}</a>
        "date" => "{locale.date(run.date)}"
        "minutes" => "{duration(run.minutes)}"
        else => "{@table.cell_text(run, field)}"
      }
    }
  </DataTable>
}
