import ../figures/wording { is_marked, people_who, percent, unmarked }
import ../rules/bridge { Bridge }
import ../rules/reasons { Reasons, all_reasons }
import ../state
import ./small_base { Marked, SmallBaseMark, SmallBaseNote }

table Figure | label: Str {
  headcount  | "Headcount"
  turnover   | "Turnover"
  apparent   | "Apparent turnover"
  departures | "Departures"
  transfers  | "Transfers"
  redrawn    | "Redrawn"
}

fn Figure.meaning(self, ticked: Reasons) -> Text {
  counted = if ticked == all_reasons {
    "People who left the company"
  } else {
    "Only {people_who(ticked)}"
  }

  others = if ticked == all_reasons { "" } else { "other exits, " }
  match self {
    :headcount => "At the start and at the end of the selected months."
    :turnover => "{counted}, per year, as a share of the average daily headcount."
    :apparent => "What you’d get by mistaking {others}transfers out and redrawing for departures."
    :departures => "{counted} from this group."
    :transfers => "People who changed jobs across the edge of this group."
    :redrawn => "People who came or went only because the edge of this group moved past them."
  }
}

fn Figure.written(self, bridge: Bridge) -> Text {
  match self {
    :headcount => "{bridge.start.with_commas()} → {bridge.end.with_commas()}"
    :turnover => percent(bridge.turnover())
    :apparent => percent(bridge.apparent_turnover())
    :departures => bridge.count(:departure).with_commas()
    :transfers => "{bridge.count(:transfer_in)} in, {bridge.count(:transfer_out)} out"
    :redrawn => "{bridge.count(:redrawn_in)} in, {bridge.count(:redrawn_out)} out"
  }
}

pub view Summary() {
  // The note serves the headline too, which may quote the rates of a division.
  live with_rates = [
    state.headline.words,
    percent(state.bridge_then.turnover()),
    percent(state.bridge_today.turnover()),
  ]

  <dl id="summary">
    for figure in Figure.all {
      shown = figure.written(state.shown_bridge)
      other = figure.written(state.other_bridge)
      <div>
        <dt tabindex="0" data-tip={figure.meaning(state.ticked)}>{figure.label}</dt>
        <dd class="figure"><Marked text={shown}/></dd>
        <dd class="other">
          if shown == other {
            "Same on both charts"
          } else {
            // Only a figure that differs is amber, and never its mark.
            words = "{state.other_basis}: {unmarked(other)}"
            if unmarked(shown) == unmarked(other) { {words} } else { <mark>{words}</mark> }
            if is_marked(other) { <SmallBaseMark/> }
          }
        </dd>
      </div>
    }
  </dl>
  <div id="summary-note"><SmallBaseNote figures={@with_rates}/></div>
}
