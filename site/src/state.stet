// The selection lives in the address, so a link shares a view and Back undoes a step.
import router
import ./figures/finding
import ./figures/monthly
import ./figures/reason_rows
import ./invent/company { invent }
import ./rules/bridge { Bridge }
import ./rules/crossing { Flow }
import ./rules/exits
import ./rules/groups_inside
import ./rules/person { Reason }
import ./rules/reasons { all_reasons }
import ./rules/scope { Scope }
import ./rules/units { Group }
import ./selection { Run, Selection, all_bands, period_of, service_of }

live settled = Selection.from_address(name => router.query(name))

// While a brush is being dragged the page follows it, but the address waits until it's let go.
var preview: Selection? = none
pub live shown = @preview else @settled

// A thumb that's dragged and put back sends no change, so its preview is never kept or dropped.
task forget_preview {
  restart on @settled

  @preview = none
}

live seed = @shown.seed
pub live group = @shown.group
pub live months = @shown.months
pub live bands = @shown.bands
pub live is_restated = @shown.is_restated
pub live ticked = @shown.reasons
pub live has_other_exits = @ticked != all_reasons

live invented = invent(@seed)
pub live company_name = @invented.name
pub live people = @invented.people
pub live history = @invented.history
pub live period = period_of(@months)

// The lines that the list's filter offers. There are no other exits unless a reason is unticked.
pub live filter_flows = Flow.all.filter(flow => @has_other_exits or flow != :other_exit)

// The lines that a bridge shows. Nobody ages in or out unless a length of service is selected.
pub live bridge_flows = @filter_flows.filter(flow => @bands != all_bands or not flow.is_aging())

pub live scope_then = Scope {
  history: @history,
  group: @group,
  service: service_of(@bands),
  reasons: @ticked,
}

pub live scope_today = Scope { ..@scope_then, history: @history.restated() }
pub live bridge_then = Bridge(@scope_then, @people, @period)
pub live bridge_today = Bridge(@scope_today, @people, @period)
live months_then = monthly.by_month(@scope_then, @people)
live months_today = monthly.by_month(@scope_today, @people)
live by_reason_then = exits.by_reason(@scope_then, @people, @period, @bridge_then.person_days)
live by_reason_today = exits.by_reason(@scope_today, @people, @period, @bridge_today.person_days)

// The charts are drawn under the chart that the switch has chosen, and compared with the other.
pub live shown_scope = if @is_restated { @scope_today } else { @scope_then }
pub live other_scope = if @is_restated { @scope_then } else { @scope_today }
pub live shown_bridge = if @is_restated { @bridge_today } else { @bridge_then }
pub live other_bridge = if @is_restated { @bridge_then } else { @bridge_today }
pub live shown_months = if @is_restated { @months_today } else { @months_then }
pub live other_months = if @is_restated { @months_then } else { @months_today }
live shown_by_reason = if @is_restated { @by_reason_today } else { @by_reason_then }
live other_by_reason = if @is_restated { @by_reason_then } else { @by_reason_today }
pub live shown_basis = basis_label(@is_restated)
pub live other_basis = basis_label(not @is_restated)
pub live by_reason = reason_rows.rows(@shown_by_reason, @other_by_reason)
pub live groups_inside = groups_inside.during(@shown_scope, @people, @period)

pub live headline = if @group == :company and @has_other_exits {
  finding.about_ticked_reasons(@groups_inside, @ticked)
} else if @group == :company {
  finding.about_company(@groups_inside)
} else {
  finding.about_group(@group, @history, @bridge_then, @bridge_today, @by_reason)
}

// The sunburst and the trail picture one day, at one end of the selected months.
pub var is_picturing_end = false
pub live pictured_day = if @is_picturing_end { @period.last } else { @period.eve }
pub live pictured_chart = @shown_scope.history.chart_on(@pictured_day)
pub live trail_chart = @shown_scope.history.chart_placing(@group, @pictured_day)

pub fn basis_label(is_today: Bool) -> Text {
  if is_today { "Today’s chart" } else { "As it was" }
}

fn show(next: Selection) {
  if next != @settled { router.step(next.address()) }
  @preview = none
}

pub fn preview_months(run: Run) { @preview = Selection { ..@settled, months: run } }

pub fn preview_bands(run: Run) { @preview = Selection { ..@settled, bands: run } }

pub fn keep_preview() { show(copy @shown) }

pub fn drop_preview() { @preview = none }

pub fn select_group(chosen: Group) { show(@shown.with_group(chosen)) }

pub fn set_restated(is_on: Bool) { show(Selection { ..@shown, is_restated: is_on }) }

pub fn select_months(run: Run) { show(Selection { ..@shown, months: run }) }

pub fn select_bands(run: Run) { show(Selection { ..@shown, bands: run }) }

pub fn toggle_reason(reason: Reason) {
  if @ticked.toggled(reason) is some(next) { show(Selection { ..@shown, reasons: next }) }
}

pub fn tick_all_reasons() { show(Selection { ..@shown, reasons: all_reasons }) }

// Shows everyone who was in a group in those months, on the charts of the time.
pub fn look_back(chosen: Group, run: Run) {
  show(Selection { seed: @seed, months: run }.with_group(chosen))
}

pub fn picture_end(is_end: Bool) { @is_picturing_end = is_end }

// The next company may never have had the selected department, so it opens at the top.
pub fn invent_another() {
  show(Selection { ..@shown, seed: @seed +% 1, group: :company })
}
