import ../figures/bridge_rows
import ../rules/calendar
import ../rules/restatement
import ../state
import ./bridge_table { BridgeTable }

pub view RestatementPanel() {
  live stages = restatement.stages(state.scope_then, state.people, state.period)
  live effects = bridge_rows.effects(state.history, @stages)
  live then = bridge_rows.row(state.basis_label(false), :chart(false), state.bridge_then)
  live today = bridge_rows.row(state.basis_label(true), :chart(true), state.bridge_today)

  <section class="panel" id="restatement">
    <header>
      <h2>"What redrawing alone does to these figures"</h2>
      <p>
        if @effects.is_empty() {
          "Nothing, for this selection."
        } else {
          "Each numbered row backdates one reorganization, oldest first. Rows add up across, and columns down."
        }
      </p>
    </header>
    <BridgeTable
      rows={[@then].list() + @effects + [@today]}
      label="Restatement"
      heading="Chart"
      sortable={false}
    >
      view name(row) {
        if row.subject is :reorg(index) and state.history.reorgs.get(index) is some(reorg) {
          <div class="cause">
            <span class="reorg-number">{index + 1}</span>
            <span>"{row.label} " <small class="muted">{calendar.day_label(reorg.day)}</small></span>
          </div>
        } else {
          <b class.shown={row.subject == :chart(state.is_restated)}>{row.label}</b>
        }
      }
    </BridgeTable>
  </section>
}
