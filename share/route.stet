// A road with its stops, and the limits that a plan for it has to keep.

// Planning runs each time that a run is shown, and this keeps it quick.
pub const max_stops = 60

// A form shows the message that follows each `where`.
pub type PlaceName = Text
  where not it.is_blank() and it.char_count() <= 60, "Enter a name of up to 60 characters."

pub type Minutes = Int where 1 <= it <= 1_440, "Enter from 1 to 1,440 minutes."
pub type StopCount = Int where 0 <= it <= max_stops, "Enter a number from 0 to 60."

// `minutes` is the drive from the place before. Scores are kept by `id`, so they stay with a stop
// when others are added or removed.
pub data Stop { key id: Int, name: PlaceName, minutes: Minutes }

pub type Stops = List<Stop> where it.size <= max_stops, "A route can have up to 60 stops."

pub data Route {
  origin: PlaceName,
  stops: Stops,
  destination: PlaceName,
  final_minutes: Minutes,  // from the last stop to the destination
  longest_leg: Minutes,
  most_stops: StopCount,
} where Set.of(stops.map(stop => stop.id)).size == stops.size, "A stop is listed twice."
