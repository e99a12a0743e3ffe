import icons { Icon }
import ../figures/sunburst { Wedge }
import ../figures/wording
import ../rules/calendar
import ../rules/chart { Chart }
import ../rules/scope { Scope }
import ../rules/units { Division, Group }
import ../state

const glide_ms = 450.0

pub view SunburstPanel() {
  live day = state.pictured_day
  live chart = state.pictured_chart

  // A team has nothing inside it, so it's shown among its neighbors.
  live root = if state.group is :team(team) {
    Group.department(@chart.department_of(team))
  } else {
    state.group
  }

  live wedges = sunburst.layout(Scope { ..state.shown_scope, group: @root }, state.people, @day)

  <section class="panel" id="sunburst" tabindex="-1">
    <header>
      <h2>"Who sat where"</h2>
      <div class="segmented" role="group" aria-label="Day to show">
        <button
          class="small"
          aria-pressed={not state.is_picturing_end}
          on.click={state.picture_end(false)}
        >
          "At start"
        </button>
        <button
          class="small"
          aria-pressed={state.is_picturing_end}
          on.click={state.picture_end(true)}
        >
          "At end"
        </button>
      </div>
    </header>
    <p class="note">
      "The staff of {calendar.day_label(@day)}, "
      if state.is_restated { "placed on today’s chart." } else { "on that day’s chart." }
      " Choose a wedge to drill in."
    </p>
    <Rings wedges={@wedges} chart={@chart} other_chart={state.other_scope.history.chart_on(@day)}/>
    // An empty team's neighbors may fill the rings, which leaves no room there.
    if state.group is :team(_) { <OtherEnd/> }
    <p class="note">
      if state.is_restated {
        "Hatched teams sat elsewhere then, and wear their old division’s color."
      } else {
        "Hatched teams sit elsewhere today, and wear their new division’s color."
      }
    </p>
  </section>
}

view Rings(wedges: List<Wedge>, chart: Chart, other_chart: Chart) {
  var drawn = wedges
  var hovered: Group? = none

  task glide {
    restart on wedges

    before = copy @drawn
    if before != wedges and not Window.matches_media("(prefers-reduced-motion: reduce)") {
      began = await Window.next_frame()
      var progress = 0.0
      while progress < 1.0 {
        @drawn = sunburst.blend(before, wedges, progress)
        progress = (await Window.next_frame() - began) / glide_ms
      }
    }

    @drawn = wedges

    // A wedge that has gone never hears the pointer leave.
    if not wedges.any(wedge => wedge.group == @hovered and wedge.is_visible()) { @hovered = none }
  }

  fn choose(group: Group) {
    @hovered = none
    state.select_group(group)
  }

  <div class="rings">
    <svg viewBox="-200 -200 400 400" role="group" aria-label="Sunburst of departments">
      <pattern
        id="hatching"
        width="6"
        height="6"
        patternUnits="userSpaceOnUse"
        patternTransform="rotate(45)"
      >
        <rect width="2" height="6"/>
      </pattern>
      if not @drawn.any(wedge => wedge.is_visible()) { <circle r="198"/> }
      for wedge in @drawn if wedge.is_visible() {
        <g
          role="button"
          tabindex={
            if chart.parent(wedge.group) == state.group or state.group is :team(_) { 0 } else { -1 }
          }
          aria-label="{wedge.group.label()}, {wording.people(wedge.count)}"
          class.dimmed={state.group is :team(_) and state.group != wedge.group}
          on.click={choose(wedge.group)}
          on.keydown.enter={choose(wedge.group)}
          on.keydown.space.prevent={choose(wedge.group)}
          on.pointermove={@hovered = wedge.group}
          on.pointerleave={@hovered = none}
        >
          <Shape wedge={wedge} chart={chart} other_chart={other_chart}/>
        </g>
      }
    </svg>
    named = @hovered else state.group
    if wedges.first_where(wedge => wedge.group == named) is some(wedge) {
      <Hub wedge={wedge} parent={state.trail_chart.parent(state.group)}/>
    }
  </div>
}

view Shape(wedge: Wedge, chart: Chart, other_chart: Chart) {
  live group = wedge.group
  live path = chart.path_to(@group)
  live other_path = other_chart.path_to(@group)
  live is_redrawn = @group is :team(_) and @path != @other_path
  live division = (if @is_redrawn { @other_path } else { @path }).get(1)

  <path class="depth-{@path.size - 1}" style.--hue={hue(@division)} d={wedge.outline()}/>
  if @is_redrawn { <path class="hatched" d={wedge.outline()}/> }
  if wedge.label_transform() is some(transform) {
    <text transform={transform}>{@group.label()}</text>
  }
}

table hue(division: Group?) -> Int {
  some(:division(:technology)) => 255
  some(:division(:commercial)) => 5
  some(:division(:customers))  => 180
  some(:division(:operations)) => 105
  else                         => 310
}

view Hub(wedge: Wedge, parent: Group?) {
  <button
    class="hub plain"
    disabled={parent is none}
    aria-label={parent.map(group => "Up to {group.label()}")}
    on.click={if parent is some(group) { state.select_group(group) }}
  >
    if parent is not none { <Icon name={icons.chevron_up}/> }
    <b>{wedge.count.with_commas()}</b>
    <span>{wedge.group.label()}</span>
  </button>
  if wedge.count == 0 and wedge.group is not :team(_) {
    <div class="nobody">
      <p class="note">"There’s nobody to count here on this day."</p>
      <OtherEnd/>
    </div>
  }
}

// Offers the other end of the selected months, if the group has people only there.
view OtherEnd() {
  live is_end = state.is_picturing_end
  live here = if @is_end { state.shown_bridge.end } else { state.shown_bridge.start }
  live there = if @is_end { state.shown_bridge.start } else { state.shown_bridge.end }

  if @here == 0 and @there > 0 {
    <p class="other-end">
      "{@there.with_noun("person is", "people are")} here at the {if @is_end { "start" } else { "end" }}. "
      <button class="link" on.click={state.picture_end(not @is_end)}>"Show them"</button>
    </p>
  }
}
