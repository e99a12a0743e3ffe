import ../figures/axis { Axis }
import ../figures/phrase { Phrase }
import ../figures/turnover { Leavers }
import ../rules/service { Band }
import ../selection { all_bands, months_label }
import ../state
import ./plot { Brush, Plot, Thumbs }
import ./small_base { Marked, SmallBaseMark, SmallBaseNote }

pub view ServicePanel() {
  var pointed: Int? = none
  live shown = turnover.by_service(state.shown_scope, state.people, state.period)
  live other = turnover.by_service(state.other_scope, state.people, state.period)
  live axis = turnover.axis_for(@shown + @other)
  live first = @pointed else state.bands.first
  live last = @pointed else state.bands.last
  live title = "Service of {service.bands_label(@first, @last)}"

  <section class="panel" id="service">
    <header>
      <h2>"Turnover by length of service"</h2>
      <p>"Drag to choose."</p>
    </header>
    <Legend
      shown={turnover.total(@title, @shown[@first..=@last])}
      other={turnover.total(@title, @other[@first..=@last])}
    />
    <Plot axis={@axis} unit="%">
      <Bars shown={@shown} other={@other} axis={@axis}/>
      <Brush
        selected={state.bands}
        all={all_bands}
        on.preview={state.preview_bands(value)}
        on.point={@pointed = value}
      />
    </Plot>
    <div class="labels">
      for band in Band.all { <span>{band.label}</span> }
    </div>
    <Thumbs
      selected={state.bands}
      all={all_bands}
      low_label="Shortest service, {Band.all[state.bands.first].label}"
      high_label="Longest service, {Band.all[state.bands.last].label}"
      on.preview={state.preview_bands(value)}
    />
    <SmallBaseNote near={(@shown + @other).map(bar => Phrase.rate(bar.turnover()))}/>
  </section>
}

pub view LeaversPanel() {
  var pointed: Int? = none
  live steps = turnover.steps(state.months)
  live shown = @steps.map(step => turnover.during(state.shown_months, step))
  live other = @steps.map(step => turnover.during(state.other_months, step))
  live axis = turnover.axis_for(@shown + @other)
  live read_out = if @pointed is some(at) and @steps.get(at) is some(step) {
    step
  } else {
    state.months
  }

  <section class="panel" id="leavers">
    <header>
      <h2>
        if turnover.is_quarterly(state.months) {
          "Turnover by quarter"
        } else {
          "Turnover by month"
        }
      </h2>
      <p>"Rates are per year."</p>
    </header>
    <Legend
      shown={turnover.during(state.shown_months, @read_out)}
      other={turnover.during(state.other_months, @read_out)}
    />
    <Plot axis={@axis} unit="%">
      <Bars shown={@shown} other={@other} axis={@axis} on.point={@pointed = value}/>
    </Plot>
    <div class="labels">
      for step in @steps key step.first { <span>{turnover.step_label(step, state.months)}</span> }
    </div>
    <SmallBaseNote near={(@shown + @other).map(bar => Phrase.rate(bar.turnover()))}/>
    <p class="note" class.unneeded={@shown.all(bar => bar.redrawn == 0)}>
      "Tags count people redrawn out, who aren’t in the rates."
    </p>
  </section>
}

view Legend(shown: Leavers, other: Leavers) {
  <ul class="legend">
    <li class="title">{shown.title}</li>
    <li>
      <i class="flow-departure"></i>"Departures " <b><Marked phrase={:rate(shown.turnover())}/></b>
    </li>
    <li>
      <i class="flow-transfer_out"></i>
      "Transfers out "
      <b><Marked phrase={:rate(shown.transfer_rate())}/></b>
    </li>
    <li>
      <i class="other"></i>"{state.other_basis} " <b><Marked phrase={:rate(other.turnover())}/></b>
    </li>
  </ul>
}

view Bars(shown: [Leavers], other: [Leavers], axis: Axis, on.point: Int?) {
  <div class="bars" on.pointerleave={on.point(none)}>
    for at, bar in shown key at {
      (departures, dot) = (Phrase.rate(bar.turnover()), Phrase.rate(other[at].turnover()))
      transfers = Phrase.rate(bar.transfer_rate())
      rates = "departures {departures.spoken()}, transfers out {transfers.spoken()}"
      <div
        class="column"
        role="img"
        aria-label="{bar.title}: {rates}. {state.other_basis}: departures {dot.spoken()}"
        on.pointermove={on.point(at)}
      >
        <div
          class="flow-departure"
          style.height="{axis.height(bar.turnover()?.percent else 0.0)}%"
        ></div>
        <div
          class="flow-transfer_out"
          style.height="{axis.height(bar.transfer_rate()?.percent else 0.0)}%"
        ></div>
        if departures.is_marked() { <span class="foot"><SmallBaseMark/></span> }
        if bar.redrawn > 0 { <b class="tag">"−{bar.redrawn}"</b> }
        if other[at].turnover() is some(rate) {
          <i
            class="other"
            class.marked={dot.is_marked()}
            style.bottom="{axis.height(rate.percent)}%"
          >
            if dot.is_marked() { <SmallBaseMark/> }
          </i>
        }
      </div>
    }
  </div>
}
