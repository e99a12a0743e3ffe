import browser
import icons { Icon }
import extra/data_table { DataTable, FilterOption, Query }
import ../figures/people_rows
import ../rules/calendar
import ../rules/person { Reason }
import ../state
import ./career_dialog { CareerDialog }

pub view PeopleTable(edit query: Query) {
  var opened: Int? = none
  live flows = state.filter_flows.map(flow => FilterOption { value: flow.name, label: flow.label })
  live reasons = Reason.all.map(reason => FilterOption { value: reason.name, label: reason.label })
  live columns = [
    data_table.column("name", "Name"),
    data_table.column("person_id", "Id"),
    data_table.column("date", "Date"),
    data_table.column("flow", "Counted under", options: @flows),
    // This one is here for its filter, since "To" already shows an exit's reason.
    data_table.column("reason", "Reason", options: @reasons, hidden: true, searchable: false),
    data_table.column("from", "From", cell_class: "wrap"),
    data_table.column("to", "To", cell_class: "wrap"),
    data_table.column("years", "Years of service"),
  ]
  live rows = people_rows.rows(state.shown_scope, state.people, state.period)
  live table = data_table.table(
    @rows,
    row => row.id(),
    @columns,
    @query,
    default_sort: "date",
    on.query: @query = value,
  )

  // Back can bring in another company, where the same id is someone else's.
  task close_career {
    restart on @rows

    @opened = none
  }

  fn download() {
    Files.download(File([people_rows.as_csv(@table.matching_rows())], "joiners-and-leavers.csv"))
  }

  <DataTable
    table={@table}
    label="Joiners and leavers"
    empty="Nobody joined or left this selection."
  >
    view cell(row, field) {
      match field {
        "name" => <button class="link" on.click={@opened = row.person_id}>{row.name}</button>
        "person_id" => "{row.person_id}"
        "date" => "{calendar.day_label(row.date.day_number())}"
        "flow" => <span><i class="swatch flow-{row.flow.name}"></i>{row.flow.label}</span>
        "years" => "{row.years}"
        else => "{@table.cell_text(row, field)}"
      }
    }
    view buttons() {
      <button on.click={download()}><Icon name={icons.download}/>"Download CSV"</button>
    }
  </DataTable>
  if @opened is some(id) and state.people.get(id) is some(person) {
    <CareerDialog person={person} on.close={@opened = none}/>
  }
}
