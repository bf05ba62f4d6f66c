import calls { ExportCall }
import tasks
import server/scenarios { anonymous, wait }
import ./account { joined, signed_in }
import ./fixtures { Convoy, fuel_run, ingomar, new_convoy, pimba, quick_convoy, stuart_highway }
import ./main { play }

with scenarios

test "only a dispatcher can create a run" {
  play(() => {
    creating = Server.runs.create(fuel_run())
    expect anonymous().send(creating) fails e and e.kind is :signed_out
    expect joined("ann").send(creating) fails e and e.kind is :forbidden
    _ = signed_in("admin").send(creating)
  })
}

test "a new run can leave today, but not yesterday" {
  play(() => {
    admin = signed_in("admin")
    _ = admin.send(Server.runs.create(fuel_run(date: "2027-03-01")))
    expect admin.send(Server.runs.create(fuel_run(date: "2027-02-28"))) fails e
      and e.message == "That day has already passed."
  })
}

fn editing(convoy: Convoy, details: Details) -> ExportCall<Details> {
  Server.runs.update(convoy.id, Edit.of(convoy.run().details, details))
}

fn deleting(convoy: Convoy) -> ExportCall<()> { Server.runs.delete(Seen.of(convoy.run().version)) }

test "scores stay with their stop when an earlier one is removed" {
  play(() => {
    convoy = new_convoy()
    convoy.ann.send(convoy.score(pimba, :food, 1))
    convoy.ann.send(convoy.score(ingomar, :food, 5))
    var route = stuart_highway()
    _ = route.stops.remove(0)
    _ = convoy.dee.send(editing(convoy, fuel_run(route)))
    expect convoy.points() == [0, 2, 0, 0] and convoy.run().crew[0].stops_scored == 1
  })
}

test "a driver can't edit or delete a run" {
  play(() => {
    convoy = new_convoy()
    expect convoy.ann.send(editing(convoy, fuel_run())) fails e and e.kind is :forbidden
    expect convoy.ann.send(deleting(convoy)) fails e and e.kind is :forbidden
  })
}

test "a posted run can't be edited or deleted until its plan is withdrawn" {
  play(() => {
    convoy = new_convoy()
    convoy.ann.send(convoy.score(pimba, :food, 5))
    tightening = editing(convoy, fuel_run(stuart_highway(longest_leg: 100)))
    convoy.dee.send(convoy.post())
    expect convoy.dee.send(tightening) fails e and e.message.contains("Withdraw the plan first")
    expect convoy.dee.send(deleting(convoy)) fails e
      and e.message.contains("Withdraw the plan first")

    convoy.dee.send(convoy.withdraw())
    _ = convoy.dee.send(tightening)
    expect convoy.run().plan is none
    convoy.dee.send(deleting(convoy))
    expect convoy.run() fails e and e.kind is :not_found
    expect convoy.ann.send(convoy.score(pimba, :food, 4)) fails e and e.kind is :not_found
  })
}

test "a run can't be edited, posted or deleted from a screen that has missed an edit" {
  play(() => {
    convoy = new_convoy()
    late_edit = editing(convoy, fuel_run(date: "2027-03-06"))
    late_decisions = [convoy.post(), deleting(convoy)]
    _ = convoy.dee.send(editing(convoy, fuel_run(date: "2027-03-05")))
    expect convoy.dee.send(late_edit) fails e and e.code == "changed_elsewhere"
    for call in late_decisions {
      expect convoy.dee.send(call) fails e and e.code == "changed_elsewhere"
    }
  })
}

test "an edit that has missed a change to the stops is refused, and not merged" {
  play(() => {
    convoy = new_convoy()
    var longer_start = stuart_highway(), longer_finish = stuart_highway()
    longer_start.stops[0].minutes += 30
    longer_finish.final_minutes += 30
    late_edit = editing(convoy, each(fuel_run(longer_finish), fuel_run(date: "2027-03-06")))
    _ = convoy.dee.send(editing(convoy, fuel_run(longer_start)))
    expect convoy.dee.send(late_edit) fails e and e.code == "changed_elsewhere"
    expect convoy.run().details == fuel_run(longer_start)
  })
}

test "a run that has left can still be corrected and posted, but not moved further back" {
  play(() => {
    convoy = new_convoy(fuel_run(date: "2027-03-01"))
    wait(8h)
    expect convoy.dee.send(editing(convoy, fuel_run(date: "2027-02-28"))) fails e
      and e.message == "That day has already passed."
    _ = convoy.dee.send(editing(convoy, fuel_run(stuart_highway(most_stops: 2), "2027-03-01")))
    convoy.dee.send(convoy.post())
  })
}

test "of two edits to the road and a post, sent at once, just one succeeds" {
  play(() => {
    convoy = quick_convoy()
    var routes = [stuart_highway(), stuart_highway(), stuart_highway()]
    routes[0].stops[0].minutes += 30
    routes[1].final_minutes += 30
    sent = [
      Server.runs.update(convoy.id, Edit.of(fuel_run(), fuel_run(routes[0]))),
      Server.runs.update(convoy.id, Edit.of(fuel_run(), fuel_run(routes[1]))),
    ]
    posting = convoy.post()
    replies = simulate(only: [], () => {
      tasks.map_index(3, i => if i < 2 {
        convoy.dee.post_call(sent[i])
      } else {
        convoy.dee.post_call(posting)
      })
    })

    expect replies.count(reply => reply.status() == 200) == 1
    (winner, run) = (replies.find_where(reply => reply.status() == 200) else never, convoy.run())
    expect run.details.route == routes[winner] and (run.stage is :posted(_)) == (winner == 2)
  })
}
