// A tap on a star moves no star, which is rule 16 in NOTES.md. A tap can change the plan, its
// figures and the offer of earlier scores, which are all above or beside the stars. So each of
// those is drawn in one of these views, whose height doesn't depend on the scores. Their styles are
// in steady_stars.css, and src/scenes/steady_stars.tests measures the result.

// Text that's reworded. It always takes the room that `longest` would.
pub view SteadyText(longest: Str, children: view()) {
  <span class="steady-text" data-longest={longest}><span>children()</span></span>
}

// A row that a badge can join or leave.
pub view SteadyRow(children: view()) { <div class="row steady-row">children()</div> }

// A plan's figures, each of which stays on one line.
pub view SteadyFigures(children: view()) { <dl class="stats steady-figures">children()</dl> }

// Goes around a RouteDrawing. Another stop can make that too wide for the screen, so for someone
// who can score, this keeps room for its scroll hint and its scroll bar.
pub view SteadyDrawing(can_score: Bool, children: view()) {
  <div class="around-drawing" class.steady-drawing={can_score}>children()</div>
}

// A button that keeps its room while it's hidden.
pub view SteadyButton(is_shown: Bool, children: view(), ...button) {
  <button class.unseen={not is_shown} ...>children()</button>
}

// Something that's drawn while it's wanted. If it was wanted when the stars appeared, it stays for
// as long as they do.
pub view SteadyPresence(is_wanted: Bool, children: view()) {
  var was_there_at_first = is_wanted

  if is_wanted or @was_there_at_first { children() }
}
