import tasks
import server/scenarios
import ./account { signed_in }
import ./fixtures { fuel_run, new_convoy }
import ./main { play }
import ./people { id_of, invited }
import ./overviews
import ./runs

with scenarios

test "a driver sees a run only while they're on it" {
  play(() => {
    (convoy, (cy, cy_id)) = (new_convoy(), invited("cy"))
    opening = Server.overviews.one(convoy.id)
    expect cy.send(opening) fails e and e.kind is :not_found

    convoy.dee.send(Server.crew.assign(convoy.id, cy_id))
    expect cy.send(opening).crew.map(member => member.name) == ["ann", "bo", "cy"]
    expect cy.send(Server.overviews.current()).size == 1

    convoy.dee.send(Server.crew.take_off(convoy.id, cy_id))
    expect cy.send(opening) fails e and e.kind is :not_found
    expect cy.send(Server.overviews.current()).is_empty()
  })
}

test "a driver can't put themselves on a run, or take anyone off" {
  play(() => {
    (convoy, (cy, cy_id)) = (new_convoy(), invited("cy"))
    expect cy.send(Server.crew.assign(convoy.id, cy_id)) fails e and e.kind is :forbidden
    expect convoy.ann.send(Server.crew.take_off(convoy.id, convoy.bo_id)) fails e
      and e.kind is :forbidden
  })
}

test "only a driver whose account is enabled is offered, or can be assigned" {
  play(() => {
    convoy = new_convoy()
    ((_, disabled_id), (_, dispatcher_id)) = (invited("cy"), invited("ed", :dispatcher))
    convoy.dee.send(Server.people.set_disabled(disabled_id, true))
    expect convoy.dee.send(Server.crew.drivers()).map(driver => driver.name) == ["ann", "bo"]
    for id in [disabled_id, dispatcher_id, "nobody"] {
      expect convoy.dee.send(Server.crew.assign(convoy.id, id)) fails e
        and e.message.contains("isn't a driver")
    }
  })
}

test "two dispatchers assign the same driver at once, and they're listed once" {
  play(() => {
    dispatchers = [invited("dee", :dispatcher).0, signed_in("admin")]
    dee = dispatchers[0]
    dee.send(Server.people.invite("cy", "cy@example.com", :driver))
    id = dee.send(Server.runs.create(fuel_run()))
    assigning = Server.crew.assign(id, id_of(dee, "cy"))
    replies = simulate(only: [], () => tasks.map_index(2, i => dispatchers[i].post_call(assigning)))
    expect replies.all(reply => reply.status() == 200)
    expect dee.send(Server.overviews.one(id)).crew.map(member => member.name) == ["cy"]
  })
}

test "a driver can be assigned before they accept, and comes off if their invitation is deleted" {
  play(() => {
    convoy = new_convoy()
    convoy.dee.send(Server.people.invite("cy", "cy@example.com", :driver))
    cy_id = id_of(convoy.dee, "cy")
    convoy.dee.send(Server.crew.assign(convoy.id, cy_id))
    convoy.dee.send(convoy.post())
    convoy.dee.send(Server.people.withdraw(cy_id))
    expect convoy.run().crew.map(member => member.name) == ["ann", "bo"]
  })
}
