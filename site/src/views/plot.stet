// The parts that the charts share: a grid with its axis, and a brush to lay over it.
import widgets/range_slider { Range }
import ../figures/axis { Axis }
import ../figures/drag { Drag }
import ../selection { Run }
import ../state

pub view Plot(axis: Axis, unit: Str = "", children: view()) {
  <div class="plot">
    for tick in axis.ticks() {
      <div class="tick" aria-hidden="true" style.bottom="{axis.height(F64(tick))}%">
        <span>"{tick.with_commas()}{unit}"</span>
      </div>
    }
    children()
  </div>
}

data Grip { pointer: Int, pressed: Int, drag: Drag, has_moved: Bool = false }

// `on.point` gets the cell that's under the pointer, or none when the pointer has left.
pub view Brush(selected: Run, all: Run, on.preview: Run, on.point: Int?) {
  var grip: Grip? = none

  fn cell_at(event: PointerEvent) -> Int {
    (event.x / event.width * F64(all.size())).floor().to_int_clamped(all.first, all.last)
  }

  fn press(event: PointerEvent) {
    if event.button != 0 or @grip is some(held) and held.pointer != event.id { return }
    pressed = cell_at(event)
    @grip = Grip { pointer: event.id, pressed, drag: Drag.begin(selected, all, pressed) }
  }

  fn follow(event: PointerEvent) {
    cell = cell_at(event)
    on.point(cell)
    held = copy (@grip else return)
    if held.pointer != event.id or (cell == held.pressed and not held.has_moved) { return }
    @grip = Grip { ..held, has_moved: true }
    on.preview(held.drag.reaching(cell, all))
  }

  // A click without a drag selects just the one cell.
  fn release(event: PointerEvent) {
    held = copy (@grip else return)
    if held.pointer != event.id { return }
    if not held.has_moved { on.preview(Run.between(held.pressed, held.pressed)) }
    @grip = none
    state.keep_preview()
  }

  fn abandon() {
    @grip = none
    state.drop_preview()
  }

  task abandon_at_escape {
    run while @grip is not none

    await Window.wait_for_key("Escape")
    abandon()
  }

  task abandon_on_leaving {
    run while @grip is not none

    await Window.wait_for(["blur", "popstate"])
    abandon()
  }

  <div
    class="brush"
    on.pointerdown={press(event)}
    on.pointermove={follow(event)}
    on.pointerup={release(event)}
    on.pointercancel={abandon()}
    on.pointerleave={on.point(none)}
  >
    <div
      class="brushed"
      hidden={selected == all}
      style.left="{100.0 * F64(selected.first) / F64(all.size())}%"
      style.width="{100.0 * F64(selected.size()) / F64(all.size())}%"
    ></div>
  </div>
}

// The same selection as a pair of thumbs, which the keyboard can move.
pub view Thumbs(selected: Run, all: Run, low_label: Str, high_label: Str, on.preview: Run) {
  var range = Range { low: selected.first, high: selected.last }

  task follow_selection {
    restart on selected

    @range = Range { low: selected.first, high: selected.last }
  }

  <div
    class="thumbs"
    on.input={on.preview(Run.between(@range.low, @range.high))}
    on.change={state.keep_preview()}
  >
    <range_slider.Slider
      min={all.first}
      max={all.last}
      value={edit @range}
      low_label={low_label}
      high_label={high_label}
    />
  </div>
}
