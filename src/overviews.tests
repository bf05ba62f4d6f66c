import time
import server/scenarios { wait }
import ./account { signed_in }
import ./fixtures { fuel_run, new_convoy }
import ./main { play }
import ./runs

with scenarios

test "runs are current until a week after they leave, and the earliest is first" {
  play(() => {
    admin = signed_in("admin")
    for date in ["2027-03-09", "2027-03-01", "2027-03-08", "2027-03-02"] {
      _ = admin.send(Server.runs.create(fuel_run(date: date)))
    }

    wait(24h * 8)
    current = signed_in("admin").send(Server.overviews.current())
    expect current.map(run => (Int(run.details.date.day), run.has_left))
      == [(2, true), (8, true), (9, false)]
  })
}

test "runs on the same day are listed by the time that they leave" {
  play(() => {
    admin = signed_in("admin")
    for hour in [9, 17, 5] {
      leaves_at = time.TimeOfDay.of(hour, 0, 0) else never
      _ = admin.send(Server.runs.create(Details { ..fuel_run(), title: "At {hour}", leaves_at }))
    }

    expect admin.send(Server.overviews.current()).map(run => Text(run.details.title))
      == ["At 5", "At 9", "At 17"]
  })
}

test "a driver's lists have each of their own runs on the right days, and nobody else's" {
  play(() => {
    details = fuel_run(date: "2027-03-01")
    convoy = new_convoy(details)
    _ = convoy.dee.send(Server.runs.create(details))

    // The run's day ends seven hours into the scene.
    (hours, is_current, is_past) =
      each((6, true, false), (8, true, true), (6 + 168, true, true), (8 + 168, false, true))
    wait(1h * hours)
    ann = signed_in("ann")
    current = ann.send(Server.overviews.current()).map(run => copy run.id)
    past = ann.send(Server.overviews.history()).map(run => copy run.id)
    expect current == List.filled(Int(is_current), convoy.id)
    expect past == List.filled(Int(is_past), convoy.id)
  })
}
