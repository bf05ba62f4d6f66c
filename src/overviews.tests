import server/scenarios { wait }
import ./account { signed_in }
import ./fixtures { fuel_run }
import ./main { play }
import ./runs

with scenarios

test "runs are current until a week after they leave, and the earliest is first" {
  play(() => {
    admin = signed_in("admin")
    for date in ["2027-03-09", "2027-03-01", "2027-03-08", "2027-03-02"] {
      _ = admin.send(Server.runs.create(fuel_run(date: date)))
    }

    wait(24h * 8)
    current = signed_in("admin").send(Server.overviews.current())
    expect current.map(run => (Int(run.details.date.day), run.has_left))
      == [(2, true), (8, true), (9, false)]
  })
}
