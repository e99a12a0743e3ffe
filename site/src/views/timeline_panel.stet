import ../figures/monthly
import ../rules/calendar
import ../selection { Run, all_months }
import ../state
import ./plot { Brush, Plot, Thumbs }

pub view TimelinePanel() {
  var pointed: Int? = none
  live read_out = @pointed else state.months.last
  live axis = monthly.axis_for(state.shown_months + state.other_months)
  live jumps = monthly.redrawn_months(state.scope_then)
  live shown = monthly.line(state.shown_months, @jumps, @axis)
  live other = monthly.line(state.other_months, @jumps, @axis)

  <section class="panel" id="timeline">
    <header>
      <h2>"Headcount over time"</h2>
      <p>"Drag to choose months. Numbers mark reorganizations."</p>
    </header>
    <ul class="legend">
      <li>"End of {calendar.month_label(@read_out)}"</li>
      <li>
        <i class="line"></i>
        "{state.shown_basis} "
        <b>{state.shown_months[@read_out].end.with_commas()}</b>
      </li>
      <li>
        <i class="line other"></i>
        "{state.other_basis} "
        <b>{state.other_months[@read_out].end.with_commas()}</b>
      </li>
      <li><i class="gap"></i>"Only redrawing"</li>
    </ul>
    <Plot axis={@axis}>
      <svg
        viewBox="0 0 {calendar.month_count} 100"
        preserveAspectRatio="none"
        role="img"
        aria-label="Headcount by month, on both charts"
      >
        <polygon class="gap" points={(@shown + @other.reversed()).join(" ")}/>
        <polyline class="other" points={@other.join(" ")}/>
        <polyline class="shown" points={@shown.join(" ")}/>
      </svg>
      if @pointed is some(month) { <div class="cursor" style.left="{across(month + 1)}%"></div> }
      <Brush
        selected={state.months}
        all={all_months}
        on.preview={state.preview_months(value)}
        on.point={@pointed = value}
      />
      <Markers/>
    </Plot>
    <Years/>
    <Thumbs
      selected={state.months}
      all={all_months}
      low_label="From {calendar.month_label(state.months.first)}"
      high_label="To {calendar.month_label(state.months.last)}"
      on.preview={state.preview_months(value)}
    />
  </section>
}

fn across(month: Int) -> F64 { 100.0 * F64(month) / F64(calendar.month_count) }

view Markers() {
  for index, reorg in state.history.reorgs key index {
    words = "{calendar.day_label(reorg.day)}: {reorg.change.title()}"
    <div class="marker" style.left="{across(calendar.month_of(reorg.day))}%">
      <span
        class="reorg-number"
        class.elsewhere={not state.history.redraws(index, state.group)}
        role="img"
        tabindex="0"
        aria-label={words}
        data-tip={words}
      >
        {index + 1}
      </span>
    </div>
  }
}

view Years() {
  <div class="labels">
    for first in 0..calendar.month_count by 12 {
      <button class="plain" on.click={state.select_months(Run { first, last: first + 11 })}>
        {calendar.year_of(first)}
      </button>
    }
  </div>
}
