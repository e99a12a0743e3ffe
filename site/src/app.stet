import icons { Icon }
import widgets/tooltips
import ./state
import ./views/bridge_panel { BridgePanel }
import ./views/details_panel { DetailsPanel }
import ./views/headline { Headline }
import ./views/method { Method }
import ./views/reasons_panel { ReasonsPanel }
import ./views/restatement_panel { RestatementPanel }
import ./views/summary { Summary }
import ./views/sunburst_panel { SunburstPanel }
import ./views/timeline_panel { TimelinePanel }
import ./views/toolbar { Toolbar }
import ./views/turnover_panels { LeaversPanel, ServicePanel }

view Page() {
  <main class.restated={state.is_restated}>
    <Masthead/>
    <Toolbar/>
    <Headline/>
    <Summary/>
    <div class="charts">
      <SunburstPanel/>
      <TimelinePanel/>
      <BridgePanel/>
      <ReasonsPanel/>
      <ServicePanel/>
      <LeaversPanel/>
    </div>
    <RestatementPanel/>
    <DetailsPanel/>
    <Method/>
    <tooltips.Tooltips/>
  </main>
}

view Masthead() {
  <header class="masthead">
    <hgroup>
      <h1>"Headcount Through Reorganizations"</h1>
      <p>
        "{state.company_name}, an invented company: five years, {state.people.size.with_commas()} careers and {state.history.reorgs.size} reorganizations."
      </p>
    </hgroup>
    <button on.click={state.invent_another()}>
      <Icon name={icons.dices}/>"Invent another company"
    </button>
  </header>
}
