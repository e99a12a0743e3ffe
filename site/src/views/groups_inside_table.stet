import ../figures/bridge_rows
import ../figures/wording { coming_or_going }
import ../state
import ./bridge_table { BridgeTable }

pub view GroupsInsideTable() {
  live rows = state.groups_inside.map(it => {
    bridge_rows.row(it.group.label(), :group_inside(it.group, it.comings_and_goings), it.bridge)
  })

  // A plain sum of the rows would call a move between them a transfer, and would count people while
  // they belong to another group.
  live total = bridge_rows.row("{state.group.label()} total", :total, state.shown_bridge)

  if state.group is :team(_) {
    <p class="empty">"A team is the smallest unit, so there are no groups inside it."</p>
  } else if @rows.is_empty() {
    <p class="empty">"{state.group.label()} has no teams on this chart in these months."</p>
  } else {
    <BridgeTable rows={@rows + [@total]} label="Groups inside" heading="Group" sortable={true}>
      view name(row) {
        if row.subject is :group_inside(group, comings_and_goings) {
          <button class="link" on.click={state.select_group(group)}>{row.label}</button>
          for change in comings_and_goings key change.day {
            <p class="note">{coming_or_going(change, state.group)}</p>
          }
        } else {
          {row.label}
        }
      }
    </BridgeTable>
    <p class="note">
      "Each group’s row is its own bridge for all the selected months, even if it had another parent for some of them. "
      "A line under its name says when it came from another parent, or moved to one, and its figures then include time outside this group. "
      "The total is the bridge above: it leaves out transfers and redrawing between the rows, and counts each group only while it was inside this one. "
      "So a column doesn’t always add up to its total."
    </p>
  }
}
