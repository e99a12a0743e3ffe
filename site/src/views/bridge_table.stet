import extra/data_table { Column }
import ../figures/bridge_rows { Row }
import ../figures/phrase { Phrase }
import ../rules/crossing { Flow }
import ../state
import ./small_base { Marked, SmallBaseNote }

fn columns_for(heading: Str, flows: [Flow], sortable: Bool) -> List<Column> {
  var figures: List<(Text, Text)> = [("start", "Start")]
  for flow in flows { figures.push((flow.name, flow.label)) }
  figures.append([
    ("end", "End"), ("turnover.percent", "Turnover"), ("apparent.percent", "Apparent"),
  ])
  [data_table.column("label", heading, sortable: sortable, cell_class: "wrap")].list()
    + figures.map(
      ((field, label)) => data_table.column(field, label, sortable: sortable, numeric: true)
    )
}

// `name` draws each row's first cell. A total stays last, however the rest are sorted.
pub view BridgeTable(rows: List<Row>, label: Str, heading: Str, sortable: Bool, name: view(Row)) {
  live columns = columns_for(heading, state.bridge_flows, sortable)
  live table = data_table.table(rows, row => row.label, @columns)
  live total_last = @table.page.sorted_by(line => line.record.subject is :total)

  <div>
    <data_table.Table table={@table} label={label} cards={false} class="pin-first">
      view body() {
        for index, line in @total_last key line.id {
          is_total = line.record.subject is :total
          <data_table.TableRow table={@table} index={index} row={line} class.total={is_total}>
            view cell(row, field) {
              if field == "label" {
                name(row)
              } else {
                figure = row.cell(field)
                <span class.zero={figure.written() == "0"}><Marked phrase={figure}/></span>
              }
            }
          </data_table.TableRow>
        }
      }
    </data_table.Table>
  </div>
  <SmallBaseNote near={rows.map(row => Phrase.rate(row.turnover))}/>
}
