import icons { Icon }
import text_search
import widgets/combobox
import ../rules/service
import ../rules/units { Group, all_groups }
import ../selection { all_bands, all_months, months_label }
import ../state

pub view Toolbar() {
  <div class="toolbar" tabindex="-1">
    <Finder/>
    <nav aria-label="Selected group">
      for group in state.trail_chart.path_to(state.group) key group.label() {
        if group != :company { <Icon name={icons.chevron_right}/> }
        <button
          class="ghost small"
          aria-current={if group == state.group { "location" }}
          on.click={state.select_group(group)}
        >
          {group.label()}
        </button>
      }
    </nav>
    <div class="filters" class.with-reasons={state.has_other_exits}>
      <Filter
        is_on={state.months != all_months}
        clear_label="Show all months"
        on.clear={state.select_months(all_months)}
      >
        {months_label(state.months)}
      </Filter>
      <Filter
        is_on={state.bands != all_bands}
        clear_label="Show every length of service"
        on.clear={state.select_bands(all_bands)}
      >
        "Service: {service.bands_label(state.bands.first, state.bands.last)}"
      </Filter>
      if state.has_other_exits {
        <Filter
          is_on={true}
          clear_label="Count all four reasons"
          on.clear={state.tick_all_reasons()}
        >
          "Reasons: {state.ticked.list().map(reason => reason.label).join(", ")}"
        </Filter>
      }
    </div>
    <label class="restate">
      <input
        type="checkbox"
        role="switch"
        checked={state.is_restated}
        on.change={state.set_restated(checked)}
      />
      "Restate on today’s chart"
    </label>
  </div>
}

// This also finds the departments that have closed, or hadn't yet opened, which the sunburst can't
// show.
view Finder() {
  var typed = ""
  live known = all_groups.filter(group => state.history.ever_has(group))
  live matches = @known.filter(group => text_search.contains(group.label(), @typed.trim()))

  fn pick(group: Group) {
    @typed = ""
    state.select_group(group)
  }

  <div class="finder">
    <combobox.Combobox
      aria-label="Find a group"
      placeholder="Find a group…"
      mode={:auto_highlight}
      no_options="No group has that name."
      text={@typed}
      options={@matches}
      on.input={@typed = value}
      on.pick={pick(value)}
    >
      view row(group) {
        "{group.label()} " <small class="muted">{group.kind()}</small>
      }
    </combobox.Combobox>
  </div>
}

view Filter(is_on: Bool, clear_label: Str, on.clear, children: view()) {
  <span class="filter" class.on={is_on}>
    children()
    if is_on {
      <button class="plain" aria-label={clear_label} data-tip={clear_label} on.click={on.clear()}>
        <Icon name={icons.x}/>
      </button>
    }
  </span>
}
