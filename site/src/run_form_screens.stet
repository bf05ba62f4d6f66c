// The screens on which a dispatcher sets up a run, or changes one.
import editing { Draft }
import router
import ../../src/runs { Details }
import ./layout { Shell }
import ./run_fields { RunFields }

// `from` is the id of a run whose route is to be driven again.
view NewRunScreen(from: Text? = none) at "/runs/new" in Shell {
  live earlier = await Server.runs.to_copy(from)
  var draft = Draft<Details>.blank().preset((edit new) => {
    details = @earlier else return
    new.title.set(details.title)
    new.leaves_at.set(details.leaves_at)
    new.route.set(details.route)
  })

  <title>"New run"</title>
  <h1>"New run"</h1>
  <form
    class="run-form"
    edits={edit @draft}
    key={from else ""}
    on.submit={
      id = await Server.runs.create(form)
      form.reset()
      router.push("/runs/{id}")
    }
  >
    <RunFields details={edit @draft}/>
    <footer>
      <button class="primary">"Create run"</button>
      <button type="button" on.click={router.push("/")}>"Cancel"</button>
    </footer>
  </form>
}

view EditRunScreen(id: Text) at "/runs/{id}/edit" in Shell {
  live details = await Server.runs.to_edit(id)
  var draft = Draft.of(@details)

  <title>"Edit {@details.title}"</title>
  <h1>"Edit {@details.title}"</h1>
  <form
    class="run-form"
    edits={edit @draft}
    key={id}
    on.submit={
      await Server.runs.update(id, form)
      router.push("/runs/{id}")
    }
  >
    <RunFields details={edit @draft}/>
    <footer>
      <button class="primary">"Save"</button>
      <button type="button" on.click={router.push("/runs/{id}")}>"Cancel"</button>
    </footer>
  </form>
}
