// What an edit to a saved run began from.
//
// A form merges other people's changes into its draft, and puts typing back after a reload or Back,
// both a field at a time. That isn't safe for the road, since mixing two edits can lose part of it,
// or for the timetable's switch, since turning it off erases four fields. So the edit form
// remembers which road and timetable it began from, and uses them in two ways:
// - The draft is kept on that road. The server refuses an edit that began from anything but what's
//   saved, so two edits to the road are never merged.
// - They're the keys of the road's fields and of the switch, so neither is put back over a change
//   that someone else has saved since.
import editing { Draft }
import ../../share/route { Route, Timetable }
import ../../src/runs { Details }
import ./road { Road }

pub data Baseline { road: Road, timetable: Timetable? }

pub fn Baseline.new(saved: Route) -> Baseline {
  Baseline { road: Road(saved), timetable: saved.timetable }
}

// What the form holds if nothing is changed in it. The form can merge all but the road by itself.
pub fn Baseline.untouched_form(self, saved: Details) -> Details {
  Details { ..saved, route: @road.with_limits_and_timetable_of(saved.route) }
}

// Whether someone else has saved another road, and this dispatcher has changed it differently.
pub fn Baseline.has_road_clash(self, saved: Route, draft: Draft<Route>) -> Bool {
  theirs = Road(saved)
  if theirs == @road { return false }
  mine = Road.from_draft(draft)
  mine != @road and mine != theirs
}

// Each part moves on to what's saved, unless the draft has an edit that began from the old one.
pub fn Baseline.caught_up(self, saved: Route, draft: Draft<Route>) -> Baseline {
  shows_saved_timetable = draft.timetable.value() == saved.timetable
  Baseline {
    road: if @has_road_clash(saved, draft) { @road } else { Road(saved) },
    timetable: if shows_saved_timetable { saved.timetable } else { @timetable },
  }
}
