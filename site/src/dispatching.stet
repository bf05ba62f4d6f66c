// A dispatcher's buttons for a run.
import calls
import icons { Icon }
import router
import widgets/dialog
import widgets/menus
import ../../src/overviews { Overview }
import ../../src/runs
import ./plan_dialogs { PostDialog, WithdrawDialog }

pub view DispatcherButtons(run: Overview) {
  var is_posting = false
  var is_withdrawing = false
  live decision = calls.deciding_on(run.version)
  live is_posted = run.stage is :posted(_)

  action delete() {
    skip if running

    detail = "Its route and all of its scores will go too."
    if await dialog.confirm(
      "Delete {run.details.title}?",
      detail,
      accept: "Delete",
      is_destructive: true,
    ) {
      await Server.runs.delete(@decision.seen)
      router.replace("/")
    }
  }

  <div class="row screen-only">
    if @is_posted {
      <button on.click={@is_withdrawing = true}><Icon name={icons.undo_2}/>"Withdraw plan"</button>
    } else {
      <button class="primary" disabled={run.plan is none} on.click={@is_posting = true}>
        <Icon name={icons.megaphone}/>
        "Post plan"
      </button>
      <a class="button" href="/runs/{run.id}/edit"><Icon name={icons.pencil}/>"Edit"</a>
    }
    <menus.Menu class="ghost icon" aria-label="More">
      view label() { <Icon name={icons.ellipsis}/> }
      <menus.MenuLink href="/runs/new?from={run.id}">"Run this route again"</menus.MenuLink>
      if not @is_posted {
        <menus.MenuItem on.click={delete()}>"Delete run"</menus.MenuItem>
      }
    </menus.Menu>
  </div>
  if @is_posting { <PostDialog run={run} on.close={@is_posting = false}/> }
  if @is_withdrawing {
    <WithdrawDialog run={run} on.close={@is_withdrawing = false}/>
  }
}
