// Offers a driver the scores that they gave these stops on other runs.
import widgets/toasts
import ../../share/route { max_stops }
import ../../src/overviews { Overview }
import ../../src/scores
import ./steady_stars { SteadyButton, SteadyPresence, SteadyText }

// A tap can make `has_earlier_scores` false. Only a driver's 50 newest scored runs are searched, so
// their first star on this run can push out the one run that had any of its stops.
pub view ReuseOffer(run: Overview, has_earlier_scores: Bool) {
  <SteadyPresence is_wanted={has_earlier_scores}>
    if run.scoring_refusal is none { <OfferCard run_id={run.id}/> }
  </SteadyPresence>
}

// A tap on a star changes what's left to fill in, so this keeps its size even if that's nothing.
view OfferCard(run_id: Text) {
  live reusable = Server.scores.reusable(run_id)

  <div class="card row">
    <p>
      <SteadyText longest={offer(max_stops)}>
        if @reusable is some(count) {
          if count > 0 { "{offer(count)}" } else { "There's nothing to fill in from other runs." }
        }
      </SteadyText>
    </p>
    <SteadyButton
      class="primary end"
      is_shown={(@reusable else 0) > 0}
      on.click={
        await Server.scores.reuse(run_id)
        toasts.show("Your scores are filled in. Change any that you like.", kind: :success)
      }
    >
      "Use those scores"
    </SteadyButton>
  </div>
}

fn offer(count: Int) -> Text { "You've scored {count} of these stops on other runs." }
