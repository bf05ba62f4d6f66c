// The dialogs that post and withdraw a plan. Each names the stops, and if the plan changes while
// it's open, the next press is stopped so that the dispatcher can look again.
import calls
import widgets/dialog { Dialog }
import ../../src/overviews { Overview }
import ../../src/plans { Proposal }
import ./wording { nights_and_arrival, plan_summary, turnout }

pub view PostDialog(run: Overview, on.close) {
  live decision = calls.deciding_on(Proposal { run: run.version, stops: run.plan else [] })

  <Dialog aria-label="Post this plan?" on.close={on.close()}>
    <form
      on.submit={
        await Server.plans.post(@decision.seen, form)
        on.close()
      }
    >
      <h2>"Post this plan?"</h2>
      <Summary run={run}/>
      <p class="muted">
        "Posting closes the scoring ({turnout(run.crew)}), and fixes the plan until it's withdrawn."
      </p>
      <label>
        "Note for the convoy (optional)"
        <textarea name="note" placeholder="UHF 40. Fuel up before we leave."></textarea>
      </label>
      <footer>
        <button type="button" on.click={on.close()}>"Cancel"</button>
        <button class="primary">"Post for the convoy"</button>
      </footer>
    </form>
  </Dialog>
}

pub view WithdrawDialog(run: Overview, on.close) {
  live decision = calls.deciding_on(run.version)

  <Dialog aria-label="Withdraw this plan?" on.close={on.close()}>
    <form
      on.submit={
        await Server.plans.withdraw(@decision.seen, form)
        on.close()
      }
    >
      <h2>"Withdraw this plan?"</h2>
      <Summary run={run}/>
      <p class="muted">
        "Drivers will only see this when they open the run, so call any who are already on the road."
      </p>
      <label>"Reason (optional)" <textarea name="note"></textarea></label>
      <footer>
        <button type="button" on.click={on.close()}>"Cancel"</button>
        <button class="danger">"Withdraw"</button>
      </footer>
    </form>
  </Dialog>
}

view Summary(run: Overview) {
  <p><strong>"{plan_summary(run.details.route, run.plan)}."</strong></p>
  if nights_and_arrival(run.details, run.plan) is some(timing) { <p>"{timing}."</p> }
}
