import ../figures/phrase { Phrase }
import ../figures/wording { people_who }
import ../rules/bridge { Bridge }
import ../rules/reasons { Reasons, all_reasons }
import ../state
import ./small_base { Compared, Marked, SmallBaseNote }

table Figure | label: Str {
  headcount  | "Headcount"
  turnover   | "Turnover"
  apparent   | "Apparent turnover"
  departures | "Departures"
  transfers  | "Transfers"
  redrawn    | "Redrawn"
}

fn Figure.meaning(self, ticked: Reasons) -> Text {
  counted = if ticked == all_reasons {
    "People who left the company"
  } else {
    "Only {people_who(ticked)}"
  }

  others = if ticked == all_reasons { "" } else { "other exits, " }
  match self {
    :headcount => "At the start and at the end of the selected months."
    :turnover => "{counted}, per year, as a share of the average daily headcount."
    :apparent => "What you’d get by mistaking {others}transfers out and redrawing for departures."
    :departures => "{counted} from this group."
    :transfers => "People who changed jobs across the edge of this group."
    :redrawn => "People who came or went only because the edge of this group moved past them."
  }
}

fn Figure.read_from(self, bridge: Bridge) -> Phrase {
  match self {
    :headcount => :words("{bridge.start.with_commas()} → {bridge.end.with_commas()}")
    :turnover => :rate(bridge.turnover())
    :apparent => :rate(bridge.apparent_turnover())
    :departures => :words(bridge.count(:departure).with_commas())
    :transfers => :words("{bridge.count(:transfer_in)} in, {bridge.count(:transfer_out)} out")
    :redrawn => :words("{bridge.count(:redrawn_in)} in, {bridge.count(:redrawn_out)} out")
  }
}

pub view Summary() {
  // The note serves the headline too, which may quote the rates of a division.
  live with_rates = state.headline.phrases
    + [:rate(state.bridge_then.turnover()), :rate(state.bridge_today.turnover())]

  <dl id="summary">
    for figure in Figure.all {
      shown = figure.read_from(state.shown_bridge)
      other = figure.read_from(state.other_bridge)
      <div>
        <dt tabindex="0" data-tip={figure.meaning(state.ticked)}>{figure.label}</dt>
        <dd class="figure"><Marked phrase={shown}/></dd>
        <dd class="other">
          // Equal rates are both shown if only one has a mark.
          if shown.written() == other.written() {
            "Same on both charts"
          } else {
            <Compared shown={shown} other={other} prefix="{state.other_basis}: "/>
          }
        </dd>
      </div>
    }
  </dl>
  <div id="summary-note"><SmallBaseNote near={@with_rates}/></div>
}
