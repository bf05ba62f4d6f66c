// A run's tabs, as the run and the person who is looking at it change.
import test_tabs { css }
import server/scenarios { wait }
import ../fixtures { quick_convoy }
import ../main { play }
import ../crew
import ../people

with scenarios, test_tabs

table Tab    | label: Str    | contents: Str {
  itinerary  | "Itinerary"   | ".itinerary"
  scorecard  | "Your scores" | ".scorecard"
  all_scores | "All scores"  | "table"
}

type Event = taken_off | plan_posted | demoted

test "whatever happens, the open tab stays open if it's still offered, or else the itinerary is" {
  set_time_limit(120s)
  play(() => {
    convoy = quick_convoy()
    convoy.dee.send(Server.people.set_role(convoy.ann_id, :dispatcher))
    page = convoy.ann.open_tab(convoy.address())
    opened = Tab.all[each(0..Tab.all.size)]
    page.click(opened.label)
    match Event.all[each(0..Event.all.size)] {
      :taken_off => convoy.dee.send(Server.crew.take_off(convoy.id, convoy.ann_id))
      :plan_posted => convoy.dee.send(convoy.post())
      :demoted => convoy.dee.send(Server.people.set_role(convoy.ann_id, :driver))
    }

    wait(15s)
    shown = if page.texts(css("[role=tab]")).has(opened.label) { opened } else { :itinerary }
    expect page.texts(css("[role=tab][aria-selected=true]")) == [shown.label]
    expect page.count(css("[role=tabpanel] {shown.contents}")) == 1
  })
}
