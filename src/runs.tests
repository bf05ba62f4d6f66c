import server/scenarios { anonymous }
import ./account { joined, signed_in }
import ./fixtures { fuel_run }
import ./main { play }

with scenarios

test "only a dispatcher can create a run" {
  play(() => {
    creating = Server.runs.create(fuel_run())
    expect anonymous().send(creating) fails e and e.kind is :signed_out
    expect joined("ann").send(creating) fails e and e.kind is :forbidden
    _ = signed_in("admin").send(creating)
  })
}

test "a new run can leave today, but not yesterday" {
  play(() => {
    admin = signed_in("admin")
    _ = admin.send(Server.runs.create(fuel_run(date: "2027-03-01")))
    expect admin.send(Server.runs.create(fuel_run(date: "2027-02-28"))) fails e
      and e.message == "That day has already passed."
  })
}
