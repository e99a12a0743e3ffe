import ../figures/wording { percent }
import ../rules/bridge { Bridge }
import ../state

table Figure | label: Str          | meaning: Str {
  headcount  | "Headcount"         | "At the start and at the end of the selected months."
  turnover   | "Turnover"          | "People who left the company, per year, as a share of the average daily headcount."
  apparent   | "Apparent turnover" | "What you’d get by mistaking transfers out and redrawing for departures."
  departures | "Departures"        | "People who left the company from this group."
  transfers  | "Transfers"         | "People who changed jobs across the edge of this group."
  redrawn    | "Redrawn"           | "People who came or went only because the edge of this group moved past them."
}

fn Figure.written(self, bridge: Bridge) -> Text {
  match self {
    :headcount => "{bridge.start.with_commas()} → {bridge.end.with_commas()}"
    :turnover => percent(bridge.turnover())
    :apparent => percent(bridge.apparent_turnover())
    :departures => bridge.count(:departure).with_commas()
    :transfers => "{bridge.count(:transfer_in)} in, {bridge.count(:transfer_out)} out"
    :redrawn => "{bridge.count(:redrawn_in)} in, {bridge.count(:redrawn_out)} out"
  }
}

pub view Summary() {
  <dl id="summary">
    for figure in Figure.all {
      shown = figure.written(state.shown_bridge)
      other = figure.written(state.other_bridge)
      <div>
        <dt tabindex="0" data-tip={figure.meaning}>{figure.label}</dt>
        <dd class="figure">{shown}</dd>
        <dd class="other">
          if shown == other {
            "Same on both charts"
          } else {
            <mark>"{state.other_basis}: {other}"</mark>
          }
        </dd>
      </div>
    }
  </dl>
}
