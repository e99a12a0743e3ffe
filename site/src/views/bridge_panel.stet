import ../figures/axis { Scale }
import ../figures/waterfall
import ../figures/wording { signed }
import ../rules/calendar { Day }
import ../rules/ledger
import ../selection { all_bands }
import ../state
import ./details_panel

pub view BridgePanel() {
  live has_aging = state.bands != all_bands
  live steps = waterfall.steps(state.shown_bridge, state.bridge_flows)
  live scale = Scale.fitting(@steps.map(step => step.after))
  live moves = ledger.moves_inside(state.shown_scope, state.people, state.period)

  <section class="panel" id="bridge">
    <header>
      <h2>"Headcount bridge"</h2>
      <p>"Start + joiners − leavers = end. Choose a bar for names."</p>
    </header>
    <ol class="waterfall" class.short={not @has_aging}>
      <Total label="Start" day={state.period.eve} count={state.shown_bridge.start} scale={@scale}/>
      for step in @steps {
        <li
          class="flow-{step.flow.name}"
          class.falling={step.flow.sign < 0}
          style.--base="{@scale.length(min(step.before, step.after))}%"
          style.--size="{@scale.length((step.after - step.before).abs())}%"
        >
          <span class="name">{step.flow.label}</span>
          <button
            class="track plain"
            aria-label="{step.flow.label}: {wording.people((step.after - step.before).abs())}"
            on.click={details_panel.list_people(step.flow)}
          >
            <span class="bar"><b>{signed(step.after - step.before)}</b></span>
          </button>
        </li>
      }
      <Total label="End" day={state.period.last} count={state.shown_bridge.end} scale={@scale}/>
    </ol>
    <p class="note">
      "Not counted as transfers: {@moves.with_noun("move", "moves")} that stayed inside this group."
      if @has_aging {
        " People age in and out as their service enters and passes your range."
      }
    </p>
  </section>
}

view Total(label: Str, day: Day, count: Int, scale: Scale) {
  <li class="total" style.--base="0%" style.--size="{scale.length(count)}%">
    <span class="name">{label}</span>
    <div class="track" data-tip="At the close of {calendar.day_label(day)}">
      <div class="bar"><b>{count.with_commas()}</b></div>
    </div>
  </li>
}
