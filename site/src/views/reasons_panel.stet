import extra/data_table
import ../figures/axis { Scale }
import ../figures/phrase { Phrase }
import ../figures/reason_rows { Row }
import ../figures/wording
import ../rules/person { Reason }
import ../state
import ./details_panel
import ./small_base { Compared, Marked, SmallBaseNote }

pub view ReasonsPanel() {
  live rows = state.by_reason
  live scale = Scale.fitting(@rows.map(row => max(row.count, row.other_count)))
  live columns = [
    data_table.column("reason", "Reason", sortable: false),
    data_table.column("count", "People", sortable: false),
    data_table.column("rate.percent", "Per year", sortable: false, numeric: true),
    data_table.column("other_count", state.other_basis, sortable: false),
  ]
  live table = data_table.table(@rows, row => row.reason.name, @columns)

  <section class="panel" id="reasons">
    <header>
      <h2>"Why people left"</h2>
      <p>"Turnover counts the ticked reasons. Choose a count for names."</p>
    </header>
    <data_table.Table table={@table} label="Why people left" cards={false}>
      view cell(row, field) {
        match field {
          "reason" => <Tick reason={row.reason}/>
          "count" => <Count row={row} scale={@scale}/>
          "rate.percent" => <span class="rate"><Marked phrase={:rate(row.rate)}/></span>
          else => <span class="other">
            <Compared
              shown={:words(row.count.with_commas())}
              other={:words(row.other_count.with_commas())}
            />
            " "
            <span class="rate">
              <Compared shown={:rate(row.rate)} other={:rate(row.other_rate)}/>
            </span>
          </span>
        }
      }
    </data_table.Table>
    <SmallBaseNote near={@rows.flat_map(row => [Phrase.rate(row.rate), :rate(row.other_rate)])}/>
  </section>
}

view Tick(reason: Reason) {
  <label>
    <input
      type="checkbox"
      checked={state.ticked.has(reason)}
      disabled={state.ticked.toggled(reason) is none}
      on.change={state.toggle_reason(reason)}
    />
    {reason.label}
  </label>
}

// A bar has the color of the line of the bridge that its people are on.
view Count(row: Row, scale: Scale) {
  live color: Literal = if state.ticked.has(row.reason) {
    "flow-departure"
  } else {
    "flow-other_exit"
  }

  <button
    class="count plain"
    aria-label="{row.reason.label}: {wording.people(row.count)}"
    on.click={details_panel.list_exits(row.reason)}
  >
    <span class="track">
      <span class="bar {@color}" style.width="{scale.length(row.count)}%"></span>
    </span>
    <b>{row.count.with_commas()}</b>
  </button>
}
