// The run form as the parts that can be listed as lost. form_parts.tests fails if a run has a field
// that none of them covers.
import editing { Draft }
import locale
import ../../src/runs { Details }
import ./minutes_field { minutes_text }
import ./road { road_text }

// Some parts of the form, by label, each with its text.
pub type Parts = Map<Text, Text>

pub const road_label = "Your changes to the road"

// Minutes and times are written one way however they were typed, so an edit that was saved after
// all is found again. The timetable's fields count even while it's off, since it may go on again.
pub fn parts_of(draft: Draft<Details>) -> Parts {
  (route, timetable) = (draft.route, draft.route.timetable)
  parts: List<(Text, Text)> = [
    ("Name", draft.title.text()),
    ("Leaves on", draft.date.text()),
    ("Leaves at", draft.leaves_at.value().map(time => locale.time(time)) else ""),
    ("Longest leg", minutes_text(route.longest_leg)),
    ("Most stops", route.most_stops.text()),
    ("Timetable", if timetable.is_on() { "on" } else { "off" }),
    ("Minutes at a break", minutes_text(timetable.break_minutes)),
    ("Most driving in a day", minutes_text(timetable.longest_day)),
    ("Shortest night's rest", minutes_text(timetable.shortest_rest)),
    ("Most nights", timetable.most_nights.text()),
    (road_label, road_text(route)),
  ]

  Map.of(parts, part => part)
}
