// Small pieces that several screens show.
import icons { Icon }
import ../../share/scoring { Aspect }
import ../../src/overviews { Overview }
import ./wording { signed }

pub view StageBadge(run: Overview) {
  match run.stage {
    :posted(_) => <span class="badge stage success"><Icon name={icons.lock}/>"Posted"</span>
    _ if run.plan is none => <span class="badge stage danger">"No plan fits"</span>
    :withdrawn(_) => <span class="badge stage warning">"Withdrawn"</span>
    :open if run.has_left => <span class="badge stage warning">"Not posted"</span>
    :open => <span class="badge stage">"Open for scoring"</span>
  }
}

pub view Points(points: Int) {
  <span class="badge points" class.success={points > 0} class.danger={points < 0}>
    {signed(points)}
  </span>
}

pub view AspectIcon(aspect: Aspect) {
  match aspect {
    :food => <Icon name={icons.utensils}/>
    :showers => <Icon name={icons.shower_head}/>
    :shade => <Icon name={icons.tree_deciduous}/>
  }
}

// Tells the drivers that this stop isn't up to their stars.
pub view MustStopBadge() {
  <span class="badge must-stop"><Icon name={icons.octagon_alert}/>"Must stop"</span>
}

// Marks a place that's in the plan.
pub view PlanBadge(number: Int) { <span class="badge in-plan">"Stop {number}"</span> }
