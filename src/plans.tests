import tasks
import server/scenarios { kill, start }
import ./account { signed_in }
import ./fixtures { fuel_run, glendambo, ingomar, new_convoy, quick_convoy, stuart_highway }
import ./main { play }
import ./people { id_of }
import ./crew

with scenarios

test "a posted plan outlasts new scores, a change of drivers and a restart, until it's withdrawn" {
  play(() => {
    convoy = new_convoy()
    convoy.ann.send(convoy.score(ingomar, :food, 5))
    convoy.ann.send(convoy.score(glendambo, :food, 1))
    convoy.dee.send(convoy.post())

    expect convoy.bo.send(convoy.score(ingomar, :food, 1)) fails e
      and e.message == "The plan has been posted, so scoring is closed."
    convoy.dee.send(Server.crew.take_off(convoy.id, convoy.ann_id))
    kill()
    start([])
    expect convoy.run().plan == some([1, 3])

    convoy.dee.send(convoy.withdraw())
    expect convoy.run().plan == some([2, 4])
    convoy.bo.send(convoy.score(ingomar, :food, 1))
  })
}

// The saved rules let any of a dispatcher's changes withdraw a plan, or remove an unposted run.
test "a dispatcher's other work leaves a run and its plan as they were" {
  play(() => {
    convoy = new_convoy()
    other = convoy.next_run()
    convoy.ann.send(convoy.score(ingomar, :food, 5))
    if each(false, true) { convoy.dee.send(convoy.post()) }
    before = convoy.run()

    convoy.dee.send(Server.people.invite("cy", "cy@example.com", :driver))
    cy_id = id_of(convoy.dee, "cy")
    convoy.dee.send(Server.crew.assign(convoy.id, cy_id))
    convoy.dee.send(Server.people.withdraw(cy_id))
    convoy.dee.send(Server.people.set_disabled(convoy.bo_id, true))
    convoy.dee.send(other.post())
    convoy.dee.send(other.withdraw())
    convoy.dee.send(Server.runs.delete(Seen.of(other.run().version)))
    expect convoy.run() == before
  })
}

test "a driver can't post or withdraw a plan" {
  play(() => {
    convoy = new_convoy()
    expect convoy.ann.send(convoy.post()) fails e and e.kind is :forbidden
    convoy.dee.send(convoy.post())
    expect convoy.ann.send(convoy.withdraw()) fails e and e.kind is :forbidden
  })
}

test "nothing can be posted when no plan fits" {
  play(() => {
    convoy = new_convoy(fuel_run(stuart_highway(most_stops: 1)))
    expect convoy.run().plan is none
    expect convoy.dee.send(convoy.post()) fails e and e.message.starts_with("No plan fits")
  })
}

test "a dispatcher can't post stops of their own choosing" {
  play(() => {
    convoy = new_convoy()
    forged = Proposal { run: convoy.run().version, stops: [3] }
    expect convoy.dee.send(Server.plans.post(Seen.of(forged), "")) fails e
      and e.code == "changed_elsewhere"
  })
}

test "a late score stops a post only if it changes the stops" {
  play(() => {
    convoy = new_convoy()
    posting = convoy.post()
    convoy.ann.send(convoy.score(glendambo, :food, 1))
    expect convoy.dee.send(posting) fails e and e.message.starts_with("The plan has changed")
    convoy.ann.send(convoy.score(glendambo, :food, 5))
    convoy.dee.send(posting)
  })
}

test "a late post doesn't undo a withdrawal, nor a late withdrawal a new post" {
  play(() => {
    convoy = new_convoy()
    late_post = convoy.post()
    convoy.dee.send(convoy.post())
    late_withdrawal = convoy.withdraw()
    convoy.dee.send(convoy.withdraw())
    expect convoy.dee.send(late_post) fails e and e.code == "changed_elsewhere"
    expect convoy.dee.send(late_withdrawal) fails e and e.message.contains("no posted plan")
    convoy.dee.send(convoy.post())
    expect convoy.dee.send(late_withdrawal) fails e and e.message.starts_with("Another plan")
  })
}

test "of two posts and a score that would change the plan, sent at once, just one succeeds" {
  play(() => {
    convoy = quick_convoy()
    senders = [copy convoy.dee, signed_in("admin"), copy convoy.ann]
    sent = [convoy.post(), convoy.post(), convoy.score(glendambo, :food, 1)]
    replies = simulate(only: [], () => tasks.map_index(3, i => senders[i].post_call(sent[i])))
    expect replies.count(reply => reply.status() == 200) == 1
    expect (convoy.run().stage is :open) == (replies[2].status() == 200)
  })
}

test "a plan is posted once, even if the server crashes or its disk fails" {
  play(() => {
    convoy = new_convoy()
    (same_call, posting) = (convoy.dee.with_header("idempotency-key", "post"), convoy.post())
    _ = simulate(() => same_call.post_call(posting))
    same_call.send(posting)
    expect convoy.run().stage is :posted(_) and convoy.run().version.revision == 2
  })
}
