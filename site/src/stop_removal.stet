// What becomes of a removed stop's minutes, which is rule 10 in NOTES.md. The road is no shorter
// without the stop, so they're added to the next stretch, and a row stays for as long as any that
// came with the run are missing from it. Losing them would let through a leg that's really over the
// limit.
import editing { Draft }
import ../../share/route { Minutes, Route, Stop }
import ./minutes_field { minutes_text }

pub fn remove_row(edit route: Draft<Route>, index: Int) {
  require can_remove(route.stops[index])

  removed = route.stops.remove(index)
  if index == route.stops.size { return lengthen(edit route.final_minutes, removed.minutes) }

  edit next = route.stops[index]
  kind = kind_after_removal(kind_of(next), Entry(next.minutes), kind_of(removed))
  if kind != kind_of(next) { set_kind(edit next, kind) }
  lengthen(edit next.minutes, removed.minutes)
}

pub fn can_remove(row: Draft<Stop>) -> Bool {
  not is_missing_saved_minutes(kind_of(row), Entry(row.minutes))
}

// ## Which rows have to stay

// Whether a row answers for minutes that came with the run. Unsent forms are stored with these
// names, so renaming one would change what they mean.
type RowKind =
  // The stop came with the run that's being edited or copied. The other kinds were added here.
  | saved

  // It has only ever had minutes that were typed in added rows.
  | added

  // It was given a saved stop's minutes, so if it reads "100 +", the 100 is all that it answers
  // for.
  | carrying

  // It was carrying, was cleared, and was then given more. If it reads "80 +", it still owes what
  // was cleared.
  | owing

table is_missing_saved_minutes(kind: RowKind, minutes: Entry) -> Bool {
  :added                        | _              => false
  :saved or :carrying or :owing | :blank         => true
  :saved or :owing              | :unfinished(_) => true
  :carrying                     | :unfinished(_) => false
  _                             | :filled(_)     => false
}

// What a row becomes when the one before it is removed.
table kind_after_removal(kind: RowKind, minutes: Entry, removed: RowKind) -> RowKind {
  :added    | _      | :saved or :carrying or :owing => :carrying
  :carrying | :blank | _                             => :owing
  _         | _      | _                             => kind
}

pub fn new_row(id: Int) -> Draft<Stop> {
  var row = Draft<Stop>.blank()
  row.id.set(id)
  set_kind(edit row, :added)
  row
}

pub fn came_with_the_run(row: Draft<Stop>) -> Bool { kind_of(row) is :saved }

// An added row has its kind as the text of its id, which no field shows. Being in the draft, that
// outlasts a reload, even if the run that's being copied has changed. It isn't saved.
fn set_kind(edit row: Draft<Stop>, kind: RowKind) {
  id = row.id.value() else panic("a row has no id")
  editing.enter(edit row.id, "{id}", shown: kind.name)
}

fn kind_of(row: Draft<Stop>) -> RowKind { RowKind.from_name(row.id.text()) else :saved }

// ## Adding the minutes

// What a field for minutes holds. It's kept as text, so that minutes which are too many or mistyped
// aren't dropped, but stay for the form to refuse.
type Entry =
  | blank
  | unfinished(Text)  // "75 +" has the minutes of a removed stop, and is waiting for its own.
  | filled(Text)

const unfinished_ending = " +"

fn Entry.new(field: Draft<Minutes>) -> Entry {
  text = minutes_text(field)
  if text.strip_suffix(unfinished_ending) is some(given) { return :unfinished(given) }
  if text.is_empty() { :blank } else { :filled(text) }
}

fn Entry.text(self) -> Text {
  match self {
    :blank => ""
    :unfinished(given) => given + unfinished_ending
    :filled(text) => text
  }
}

fn lengthen(edit stretch: Draft<Minutes>, removed: Draft<Minutes>) {
  editing.enter(edit stretch, joined(Entry(removed), Entry(stretch)).text())
}

// A removed row's blank adds nothing, but a stretch that stays has to be filled in.
fn joined(removed: Entry, staying: Entry) -> Entry {
  (:unfinished(extra) | :filled(extra)) = removed else return staying
  match staying {
    :blank => :unfinished(extra)
    :unfinished(given) => :unfinished("{extra} + {given}")
    :filled(own) => :filled(sum(extra, own))
  }
}

expect joined(:filled("120"), :filled("80")).text() == "200"
expect joined(:filled("120"), :blank).text() == "120 +"
expect joined(:unfinished("120"), :filled("80")).text() == "200"
expect joined(:filled("120"), :unfinished("80")).text() == "120 + 80 +"

// Anything but two positive numbers is written out, as in "2h + 80".
fn sum(first: Str, second: Str) -> Text {
  if first.to_int() is some(a) and second.to_int() is some(b) and a > 0 and b > 0 {
    return "{i128(a) + b}"
  }

  "{first} + {second}"
}
