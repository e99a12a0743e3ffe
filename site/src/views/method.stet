// The definitions behind the figures.
import ../figures/wording { people_who }
import ../state

pub view Method() {
  <footer class="columns">
    <p>
      <b>"A departure leaves the company for a ticked reason. "</b>
      "Here that’s {people_who(state.ticked)}. "
      if state.has_other_exits { "The rest are other exits. " }
      "Turnover is departures per year, as a share of the average daily headcount. "
      "Apparent turnover counts exits for any reason, and everyone transferred or redrawn out, as a comparison of staff lists would."
    </p>
    <p>
      <b>"A transfer crosses the edge of the selected group. "</b>
      "A move from Web to Mobile is a transfer for each team, and nothing at all for Software, which has both."
    </p>
    <p>
      <b>"Redrawing moves the edge, and not the people. "</b>
      "Restating puts every team’s whole past where that team sits at the end of 2026, so the redrawing vanishes."
    </p>
  </footer>
}
