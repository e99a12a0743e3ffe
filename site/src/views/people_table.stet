import browser
import icons { Icon }
import extra/data_table { DataTable, FilterOption, Query }
import ../figures/people_rows
import ../rules/calendar
import ../rules/crossing { Flow }
import ../state

pub view PeopleTable(edit query: Query) {
  live flows = Flow.all.map(flow => FilterOption { value: flow.name, label: flow.label })
  live columns = [
    data_table.column("name", "Name"),
    data_table.column("date", "Date"),
    data_table.column("flow", "Counted under", options: @flows),
    data_table.column("from", "From", cell_class: "wrap"),
    data_table.column("to", "To", cell_class: "wrap"),
    data_table.column("years", "Years of service"),
  ]
  live rows = people_rows.rows(state.shown_scope, state.people, state.period)
  live table = data_table.table(
    @rows,
    row => row.id(),
    @columns,
    @query,
    default_sort: "date",
    on.query: @query = value,
  )

  fn download() {
    Files.download(File([people_rows.as_csv(@table.matching_rows())], "joiners-and-leavers.csv"))
  }

  <DataTable
    table={@table}
    label="Joiners and leavers"
    empty="Nobody joined or left this selection."
  >
    view cell(row, field) {
      match field {
        "date" => "{calendar.day_label(row.date.day_number())}"
        "flow" => <span><i class="swatch flow-{row.flow.name}"></i>{row.flow.label}</span>
        "years" => "{row.years.to_fixed(1)}"
        else => "{@table.cell_text(row, field)}"
      }
    }
    view buttons() {
      <button on.click={download()}><Icon name={icons.download}/>"Download CSV"</button>
    }
  </DataTable>
}
