// Reads a plan back from a run's page.
import test_tabs { BrowserTab, css, in_row }

// The names of the plan's stops in the drawing. A form's preview has one too.
pub fn drawn_stops(tab: BrowserTab) -> List<Text> { tab.texts(css(".chosen .place")) }

// The figure that has this title, such as "Stops", and then the line below it.
pub fn figure(tab: BrowserTab, title: Str) -> List<Text> {
  index = tab.texts(css(".stats dt")).find_where(it => it == title) else panic("no such figure")
  tab.texts(css(".stats > :nth-child({index + 1}) dd"))
}

pub fn points_in(tab: BrowserTab) -> Text { figure(tab, "Points")[0] }

// The cells of this stop's row under "All scores".
pub fn scores_of(tab: BrowserTab, place: Str) -> List<Text> { tab.texts(in_row(place, css("td"))) }

// A line for each day's heading, and for each place with its times.
pub fn timetable_in(tab: BrowserTab) -> Text {
  var lines = List<Text>()
  for piece in tab.texts(css(".day, .halt h3, .times > *")) {
    if ["Arrive ", "Leave ", "Night ", "after "].any(word => piece.starts_with(word)) {
      lines[lines.size - 1] += " | {piece}"
    } else {
      lines.push(piece)
    }
  }

  lines.join("\n")
}

// That's about the size of an A4 sheet, inside its margins.
pub fn put_on_paper(tab: BrowserTab) {
  tab.resize(700, 1_000)
  tab.set_printing(true)
}
