// The screens on which a dispatcher sets up a run, or changes one.
import editing { Draft }
import icons { Icon }
import router
import ../../share/route { Minutes, Route, Stops }
import ../../src/runs { Details }
import ./layout { Shell }
import ./run_fields { RunFields }

// `from` is the id of a run whose route is to be driven again.
view NewRunScreen(from: Text? = none) at "/runs/new" in Shell {
  live earlier = await Server.runs.to_copy(from)
  var draft = Draft<Details>.blank().preset((edit new) => {
    details = @earlier else return
    new.title.set(details.title)
    new.leaves_at.set(details.leaves_at)
    new.route.set(details.route)
  })

  <title>"New run"</title>
  <h1>"New run"</h1>
  <form
    class="run-form"
    edits={edit @draft}
    key={from else ""}
    on.submit={
      id = await Server.runs.create(form)
      form.reset()
      router.push("/runs/{id}")
    }
  >
    <RunFields details={edit @draft}/>
    <footer>
      <button class="primary">"Create run"</button>
      <button type="button" on.click={router.push("/")}>"Cancel"</button>
    </footer>
  </form>
}

// The part of a route that says how long it is.
data Stretches { stops: Stops, final_minutes: Minutes }

fn Stretches.new(route: Route) -> Stretches {
  Stretches { stops: route.stops, final_minutes: route.final_minutes }
}

fn stretches_in(route: Draft<Route>) -> Stretches? {
  Stretches { stops: try route.stops.value(), final_minutes: try route.final_minutes.value() }
}

fn with_stretches(details: Details, stretches: Stretches) -> Details {
  Stretches { stops, final_minutes } = stretches
  Details { ..details, route: Route { ..details.route, stops, final_minutes } }
}

// A form merges other people's changes into its draft, a field at a time. But each stop's minutes
// are from the place before, so merging two edits to the stops can lose part of the road. Once this
// dispatcher has changed the stops, the draft is therefore kept on those that they began with. The
// server refuses an edit that began from anything but what's saved.
view EditRunScreen(id: Text) at "/runs/{id}/edit" in Shell {
  live details = await Server.runs.to_edit(id)
  live saved = Stretches(@details.route)
  var began_with = @saved
  var draft = Draft.of(with_stretches(@details, @began_with))
  live typed = stretches_in(@draft.route)
  live has_clash = @saved != @began_with and @typed != @began_with and @typed != @saved

  task follow_saved_stops {
    run while not @has_clash
    restart on @saved

    @began_with = @saved
  }

  fn drop_own_stops() {
    @draft.route.stops.set(@began_with.stops)
    @draft.route.final_minutes.set(@began_with.final_minutes)
  }

  <title>"Edit {@details.title}"</title>
  <h1>"Edit {@details.title}"</h1>
  <form
    class="run-form"
    edits={edit @draft}
    key={id}
    on.submit={
      await Server.runs.update(id, form)
      router.push("/runs/{id}")
    }
  >
    <RunFields details={edit @draft}/>
    if @has_clash { <StopsClash on.give_way={drop_own_stops()}/> }
    <footer>
      <button class="primary">"Save"</button>
      <button type="button" on.click={router.push("/runs/{id}")}>"Cancel"</button>
    </footer>
  </form>
}

view StopsClash(on.give_way) {
  <div class="alert warning" role="alert">
    <Icon name={icons.triangle_alert}/>
    <div>
      <strong>"Someone else has changed the stops"</strong>
      <p>
        "Mixing their stops with yours could lose part of the road. "
        "Start from theirs, and then make your changes to the stops again."
      </p>
      <button type="button" on.click={on.give_way()}>"Use their stops"</button>
    </div>
  </div>
}
