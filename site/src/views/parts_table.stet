import ../figures/bridge_rows
import ../state
import ./bridge_table { BridgeTable }

pub view PartsTable() {
  live rows = state.parts.map(part => bridge_rows.row(part.group.label(), part.bridge))

  if state.group is :team(_) {
    <p class="empty">"A team is the smallest unit, so there are no groups inside it."</p>
  } else if @rows.is_empty() {
    <p class="empty">"{state.group.label()} has no teams on this chart in these months."</p>
  } else {
    <BridgeTable rows={@rows} label="Groups inside" heading="Group" sortable={true}>
      view name(row) {
        if state.parts.first_where(part => part.group.label() == row.label) is some(part) {
          <button class="link" on.click={state.select_group(part.group)}>{row.label}</button>
        }
      }
    </BridgeTable>
    <p class="note">
      "Each row is that group’s own bridge for all the selected months, even if it had another parent for some of them. "
      "A move from one row to another is a transfer for both, so the rows don’t add up to the bridge above."
    </p>
  }
}
