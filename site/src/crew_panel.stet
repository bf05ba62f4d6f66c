// A run's drivers, and how far each has got with scoring. A dispatcher assigns them here.
import avatar { Avatar }
import icons { Icon }
import text_search
import widgets/combobox
import ../../src/crew
import ../../src/overviews { CrewMember, Overview }

pub view CrewPanel(run: Overview) {
  <aside class="card stack crew">
    <h2>"Drivers"</h2>
    if run.crew.is_empty() {
      <p class="muted">"Nobody is on this run yet. Only the drivers that you add can score it."</p>
    } else {
      <ul class="list">
        for member in run.crew { <CrewRow run={run} member={member}/> }
      </ul>
    }
    if run.may_manage { <div class="screen-only"><DriverPicker run={run}/></div> }
  </aside>
}

view CrewRow(run: Overview, member: CrewMember) {
  <li>
    <Avatar name={member.name}/>
    <div>
      <span class="name">{member.name}</span>
      <small>"Scored {member.stops_scored} of {run.tallies.size.with_noun("stop", "stops")}"</small>
      if run.may_manage { <DisabledMark run_id={run.id} driver_id={member.id}/> }
    </div>
    if run.may_manage {
      <button
        class="ghost icon screen-only"
        aria-label="Take {member.name} off this run"
        data-tip="Take off this run"
        on.click={await Server.crew.take_off(run.id, member.id)}
      >
        <Icon name={icons.user_minus}/>
      </button>
    }
  </li>
}

// It isn't printed, since a dispatcher's printout goes to the drivers.
view DisabledMark(run_id: Text, driver_id: Text) {
  live disabled_ids = Server.crew.disabled(run_id)

  if (@disabled_ids else []).has(driver_id) {
    <span class="badge warning screen-only">"Account disabled"</span>
  }
}

view DriverPicker(run: Overview) {
  var typed = ""
  live drivers = Server.crew.drivers()
  live offered = (@drivers else [])
    .filter(driver => not run.crew.any(member => member.id == driver.id))
    .filter(driver => text_search.contains("{driver.name} {driver.email}", @typed))

  <combobox.Combobox
    aria-label="Add a driver"
    placeholder="Add a driver…"
    text={@typed}
    options={@offered}
    mode={:auto_highlight}
    on.input={@typed = value}
    on.pick={
      @typed = ""
      Server.crew.assign(run.id, value.id)
    }
  >
    view row(driver) {
      <span class="address">"{driver.name} "<small class="muted">{driver.email}</small></span>
    }
  </combobox.Combobox>
  <small class="muted">"Someone missing? "<a href="/people">"Invite them"</a></small>
}
