import extra/data_table
import ../figures/reorg_rows
import ../rules/calendar
import ../state
import ./jumps { jump_to }

pub view ReorgsTable() {
  live columns = [
    data_table.column("title", "Change"),
    data_table.column("date", "Date"),
    data_table.column("teams", "Teams", cell_class: "wrap"),
    data_table.column("people", "People redrawn"),
  ]
  live rows = reorg_rows.rows(state.history, state.people)
  live table = data_table.table(@rows, row => row.title, @columns, default_sort: "date")

  fn look_at(index: Int) {
    state.look_back(
      reorg_rows.loser(state.history, index),
      reorg_rows.year_around(state.history, index),
    )
    jump_to(:headline)
  }

  <data_table.Table table={@table} label="All reorganizations">
    view cell(row, field) {
      match field {
        "title" => <span class="cause">
          <span class="reorg-number">{row.number}</span>
          <button class="link" on.click={look_at(row.number - 1)}>{row.title}</button>
        </span>
        "date" => "{calendar.day_label(row.date.day_number())}"
        else => "{@table.cell_text(row, field)}"
      }
    }
  </data_table.Table>
  <p class="note">"These are the whole company’s. Choose one to see how it looked at the time."</p>
}
