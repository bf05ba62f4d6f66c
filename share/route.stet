// A road with its stops, and the limits that a plan for it has to keep.
part route_proof

// Planning runs each time that a run is shown, and this keeps it quick.
pub const max_stops = 60

// A form shows the message that follows each `where`.
pub type PlaceName = Text
  where not it.is_blank() and it.char_count() <= 60, "Enter a name of up to 60 characters."

pub type Minutes = Int where 1 <= it <= 1_440, "Enter from 1 to 1,440 minutes."
pub type StopCount = Int where 0 <= it <= max_stops, "Enter a number from 0 to 60."
pub type NightCount = Int where 0 <= it <= 6, "Enter a number from 0 to 6."

// `minutes` is the drive from the place before. Scores are kept by `id`, so they stay with a stop
// when others are added or removed.
pub data Stop {
  key id: Int,
  name: PlaceName,
  minutes: Minutes,
  can_sleep: Bool = false,
  must_stop: Bool = false,  // Every plan pulls in here, however it's scored.
}

pub type Stops = List<Stop> where it.size <= max_stops, "A route can have up to 60 stops."

pub data Timetable {
  break_minutes: Minutes,
  longest_day: Minutes,  // the most driving in a day
  shortest_rest: Minutes,
  most_nights: NightCount,
}

pub data Route {
  origin: PlaceName,
  stops: Stops,
  destination: PlaceName,
  final_minutes: Minutes,  // from the last stop to the destination
  longest_leg: Minutes,
  most_stops: StopCount,
  timetable: Timetable? = none,
} where Set.of(stops.map(stop => stop.id)).size == stops.size, "A stop is listed twice."

// ## Places
// A place is a number. The origin is 0, the stops count from 1, and the destination comes last.

pub type Place = Int

pub fn Route.end(self) -> Place { @stops.size + 1 }

pub fn Route.name_of(self, place: Place) -> Text {
  require 0 <= place <= @end()

  if place == 0 { return @origin }
  if place == @end() { return @destination }
  @stops[place - 1].name
}

pub fn Route.minutes_between(self, from: Place, to: Place) -> Int {
  require 0 <= from < to <= @end()

  if to == @end() {
    @stops[from..].sum(stop => Int(stop.minutes)) + @final_minutes
  } else {
    @stops[from..to].sum(stop => Int(stop.minutes))
  }
}

pub fn Route.total_minutes(self) -> Int { @minutes_between(0, @end()) }

// ## Plans
// A plan lists the places where the convoy stops, in order, without the origin or the destination.

// A drive with no stop in it. A day is written the same way, as a drive with no night in it.
pub data Leg { from: Place, to: Place }

// The leg at `index`, of a drive from the origin to `goal` that makes these stops.
pub fn leg_at(stops: [Place], goal: Place, index: Int) -> Leg {
  require 0 <= index <= stops.size

  Leg {
    from: if index == 0 { 0 } else { stops[index - 1] },
    to: if index == stops.size { goal } else { stops[index] },
  }
}

pub fn Route.legs(self, stops: [Place]) -> List<Leg> {
  List.filled_by(stops.size + 1, index => leg_at(stops, @end(), index))
}

pub fn Route.every_stop(self) -> List<Place> { List.filled_by(@stops.size, i => i + 1) }

// The drive from each place to the very next.
pub fn Route.stretches(self) -> List<Leg> {
  List.filled_by(@end(), from => Leg { from, to: from + 1 })
}

pub fn Route.must_stop_at(self, place: Place) -> Bool {
  1 <= place <= @stops.size and @stops[place - 1].must_stop
}

pub fn Route.has_a_must_stop(self) -> Bool { @stops.any(stop => stop.must_stop) }

// Whether the leg goes forward along this road, is within the driving limit, and passes no place
// where the convoy must stop.
pub fn Route.can_drive(self, leg: Leg) -> Bool {
  0 <= leg.from < leg.to <= @end()
    and @minutes_between(leg.from, leg.to) <= @longest_leg
    and every place in leg.from + 1..leg.to { not @must_stop_at(place) }
}

pub fn Route.can_reach(self, goal: Place, stops: [Place]) -> Bool {
  every index in 0..=stops.size { @can_drive(leg_at(stops, goal, index)) }
}

// Whether the plan keeps all the limits but the one on stops.
pub fn Route.can_finish(self, stops: [Place]) -> Bool {
  @can_reach(@end(), stops) and @nights(stops) is some(nights) and nights.size <= @most_nights()
}

// Whether the plan keeps all the limits.
pub fn Route.allows(self, stops: [Place]) -> Bool {
  stops.size <= @most_stops and @can_finish(stops)
}

// ## Nights
// A plan's nights follow from its stops. With no timetable, the whole road counts as one day.

pub fn Route.most_nights(self) -> NightCount { @timetable?.most_nights else 0 }

pub fn Route.can_sleep_at(self, place: Place) -> Bool {
  @timetable is not none and 1 <= place <= @stops.size and @stops[place - 1].can_sleep
}

// Whether the drive goes forward along this road, and is within the daily limit.
pub fn Route.is_within_a_day(self, drive: Leg) -> Bool {
  if not (0 <= drive.from < drive.to <= @end()) { return false }
  timetable = @timetable else return true
  @minutes_between(drive.from, drive.to) <= timetable.longest_day
}

// Which of these stops are nights, if each day goes as far as it can. Returns none if the convoy
// would run out of driving with nowhere to sleep.
pub fn Route.nights(self, stops: [Place]) -> List<Place>? {
  claim terminates
  claim never panics
  claim if result is some(nights) { @may_sleep(@end(), stops, nights) }

  // Sleeping anywhere else wouldn't save a night, or save a plan that this gives up on.
  claim every other: List<Place> {
    if @may_sleep(@end(), stops, other) { result is some(nights) and nights.size <= other.size }
  }

  var nights = List<Place>(), from = 0
  while not @is_within_a_day(Leg { from, to: @end() }) {
    decreases @end() - from
    invariant nights.size <= from < @end() and from == (nights.last() else 0)
    invariant every night in nights { stops.has(night) and @can_sleep_at(night) }
    invariant every i in 0..nights.size { @is_within_a_day(leg_at(nights, @end(), i)) }
    invariant every other: List<Place> {
      if @may_sleep(@end(), stops, other) {
        nights.size <= other.size and leg_at(other, @end(), nights.size).from <= from
      }
    }

    proof keeping_ahead(self, stops, nights.size, from)
    proof some_bed_is_in_reach(self, stops, from)
    beds = stops.filter(to => @can_sleep_at(to) and @is_within_a_day(Leg { from, to }))
    from = try beds.max()
    nights.push(from)
  }

  nights
}

pub fn Route.night_count(self, stops: [Place]) -> Int { @nights(stops)?.size else 0 }
