import calls { Edit, Seen }
import server/access_test { Customer }
import server/scenarios { TestClient, anonymous, wait }
import server/two_worlds
import ./account { joined, signed_in }
import ./fixtures { fuel_run, new_convoy, pimba }
import ./main { play }
import ./people { id_of, invited }
import ./scores { Question }
import ./state { Details }
import ./runs { Version }
import ./calendar
import ./crew
import ./plans
import ./account
import ./people
import ./reset

// This fails if a user can see or change what's another's, or use what's only for staff. It finds
// each export by itself.
test "each route keeps users apart" with scenarios {
  set_time_limit(5m)
  access_test.run(play, set_up_users, [
    :shared("/_calls/account/join"),
    :shared("/_calls/reset/*"),
  ])
}

// The test above lets a `:shared` route send anything. This one plays a scene twice, changing only
// a secret, and fails if any route then sends an outsider something different.
test "only a dispatcher can tell what a driver's email address is" with scenarios {
  set_time_limit(5m)
  two_worlds.run(play, worlds => {
    (admin, (bo, _)) = (signed_in("admin"), invited("bo"))
    _ = worlds.secretly_either(
      owner: admin,
      outsiders: [bo, anonymous()],
      () => admin.post_call(Server.people.invite("Ann", "ann@example.com", :driver)),
      () => admin.post_call(Server.people.invite("Ann", "amy@example.com", :driver)),
    )

    for outsider in [bo, anonymous()] { try_other_writes(outsider, "no-such-run") }
  })
}

test "a driver who isn't on a run can't tell that it was scored or posted" with scenarios {
  set_time_limit(5m)
  two_worlds.run(play, worlds => {
    (convoy, (cy, _)) = (new_convoy(), invited("cy"))
    _ = worlds.secretly(owner: convoy.dee, outsiders: [cy, anonymous()], () => {
      convoy.ann.send(convoy.score(pimba, :food, 5))
      convoy.dee.post_call(convoy.post())
    })

    for outsider in [cy, anonymous()] { try_other_writes(outsider, convoy.id) }
  })
}

test "a driver can't tell whether another's account is disabled" with scenarios {
  set_time_limit(5m)
  two_worlds.run(play, worlds => {
    convoy = new_convoy()
    convoy.ann.send(convoy.score(pimba, :food, 5))

    // Otherwise she has the same password as Bo, who could then try to sign in as her.
    convoy.ann.send(Server.account.change_password("a-password", "only-ann-knows-this"))
    _ = worlds.secretly(owner: convoy.dee, outsiders: [convoy.bo, anonymous()], () => {
      convoy.dee.post_call(Server.people.set_disabled(convoy.ann_id, true))
    })

    for outsider in [convoy.bo, anonymous()] {
      try_other_writes(outsider, convoy.id)
      _ = outsider.post_call(Server.crew.disabled(convoy.id))
      _ = outsider.post_call(Server.account.sign_in("ann@example.com", "a-wrong-guess"))
      _ = outsider.post_call(Server.account.join("Ann", "ann@example.com", "a-wrong-guess", none))
      _ = outsider.post_call(Server.reset.send_link("ann@example.com"))
    }
  })
}

// Taking a driver off removes their stars from the totals, as it has to, so that does tell.
test "neither a dispatcher nor another driver is shown who gave which stars" with scenarios {
  set_time_limit(5m)
  two_worlds.run(
    play,
    worlds => {
      (convoy, (cy, cy_id)) = (new_convoy(), invited("cy"))
      convoy.dee.send(Server.crew.assign(convoy.id, cy_id))
      _ = worlds.secretly_either(
        owner: convoy.ann,
        outsiders: [convoy.dee, cy],
        () => {
          convoy.bo.send(convoy.score(pimba, :food, 1))
          convoy.ann.post_call(convoy.score(pimba, :food, 5))
        },
        () => {
          convoy.bo.send(convoy.score(pimba, :food, 5))
          convoy.ann.post_call(convoy.score(pimba, :food, 1))
        },
      )

      for outsider in [convoy.dee, cy] { try_other_writes(outsider, convoy.id) }
      convoy.dee.send(convoy.post())
      convoy.dee.send(convoy.withdraw())
    },
    except: ["POST /_calls/crew/take_off"],
  )
}

// two_worlds can't make up the arguments for these.
fn try_other_writes(outsider: TestClient, run_id: Str) {
  _ = outsider.post_call(Server.runs.create(fuel_run()))
  _ = outsider.post_call(Server.runs.update(run_id, Edit.of(fuel_run(), fuel_run())))
  _ = outsider.post_call(Server.plans.withdraw(Seen.of(Version { id: run_id, revision: 2 }), ""))
  _ = outsider.post_call(Server.scores.give(Question { run_id, stop_id: pimba, aspect: :food }, 4))
}

// List what a lower role may use after `except`, so that a route that's added later is refused too.
const only_for_admins = """
  /_calls/people/* except /_calls/people/list /_calls/people/invite /_calls/people/withdraw
  /_calls/people/set_disabled
  """

// This is called for each of two users, on one server. If the test can't make an export work, it
// prints a line to add here, and a release waits for that.
fn set_up_users(name: Str) -> Customer {
  (user, signed_out, admin) = (joined(name), joined("old-{name}"), signed_in("admin"))
  expect signed_out.post("/_calls/sign_out", "").status() == 204
  ((clerk, _), (leaver, leaver_id)) =
    (invited("clerk-{name}", :dispatcher), invited("left-{name}", :dispatcher))

  // Each has a run that's yet to leave, and one that will be in their history after the wait.
  for date in [fuel_run().date, calendar.today(Clock.now())] {
    details = Details { ..fuel_run(), title: "Run for {name}", date }
    admin.send(Server.crew.assign(admin.send(Server.runs.create(details)), id_of(admin, name)))
  }

  wait(24h)
  Customer {
    people: [user],
    staff: [copy admin, copy clerk],  // They may see every user's data.
    staff_only: ["/_calls/people/*", "/_calls/runs/*", "/_calls/crew/*", "/_calls/plans/*"],
    refused: [(signed_out, "/_calls/account/my_name"), (clerk, only_for_admins)],
    leavers: [(leaver, admin.new_call(Server.people.set_disabled(leaver_id, true)))],
  }
}
