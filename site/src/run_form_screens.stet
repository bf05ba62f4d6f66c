// The screens on which a dispatcher sets up a run, or changes one.
import drafts
import editing { Draft }
import icons { Icon }
import router
import ../../src/runs { Details }
import ./baseline { Baseline }
import ./edit_note { forget_edit }
import ./layout { Shell }
import ./lost_edit { LostEdit }
import ./run_fields { RunFields }

// `from` is the id of a run whose route is to be driven again.
view NewRunScreen(from: Text? = none) at "/runs/new" in Shell {
  live earlier = await Server.runs.to_copy(from)
  var draft = Draft<Details>.blank().preset((edit new) => {
    details = @earlier else return
    new.title.set(details.title)
    new.leaves_at.set(details.leaves_at)
    new.route.set(details.route)
  })

  <title>"New run"</title>
  <h1>"New run"</h1>
  <form
    class="run-form"
    edits={edit @draft}
    key={from else ""}
    on.submit={
      id = await Server.runs.create(form)
      form.reset()
      router.push("/runs/{id}")
    }
  >
    <drafts.Autosave name="new run {from else ""}"/>
    <RunFields details={edit @draft}/>
    <footer>
      <button class="primary">"Create run"</button>
      <button
        type="button"
        on.click={
          form.reset()
          router.push("/")
        }
      >
        "Cancel"
      </button>
    </footer>
  </form>
}

// `saved` is the run as the server has it now, and `baseline` is what this edit began from.
// Together they give what the form would hold if it were `untouched`, and `draft` is what it does
// hold. It has no Autosave, which would put a draft back beside someone else's change.
view EditRunScreen(id: Text) at "/runs/{id}/edit" in Shell {
  live saved = await Server.runs.to_edit(id)
  var baseline = Baseline(@saved.route)
  live untouched = @baseline.untouched_form(@saved)
  var draft = Draft.of(@untouched)

  task catch_up {
    restart on @baseline.caught_up(@saved.route, @draft.route)

    @baseline = @baseline.caught_up(@saved.route, @draft.route)
  }

  fn finish() {
    forget_edit(id)
    router.push("/runs/{id}")
  }

  <title>"Edit {@saved.title}"</title>
  <h1>"Edit {@saved.title}"</h1>
  <LostEdit run_id={id} draft={@draft} untouched={@untouched}/>
  <form
    class="run-form"
    edits={edit @draft}
    key={id}
    on.submit={
      await Server.runs.update(id, form)
      finish()
    }
  >
    <RunFields details={edit @draft} baseline={@baseline}/>
    if @baseline.has_road_clash(@saved.route, @draft.route) {
      <RoadClash on.give_way={@baseline.road.enter_in(edit @draft.route)}/>
    }
    <footer>
      <button class="primary">"Save"</button>
      <button type="button" on.click={finish()}>"Cancel"</button>
    </footer>
  </form>
}

view RoadClash(on.give_way) {
  <div class="alert warning" role="alert">
    <Icon name={icons.triangle_alert}/>
    <div>
      <strong>"Someone else has changed the road"</strong>
      <p>
        "Mixing their road with yours could lose part of it. "
        "Start from theirs, and then make your changes to the road again."
      </p>
      <button type="button" on.click={on.give_way()}>"Use their road"</button>
    </div>
  </div>
}
