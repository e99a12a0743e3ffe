// What dragging across a row of cells selects.
import ../selection { Run }

pub type Drag = sweep(anchor: Int) | slide(run: Run, grabbed: Int)

// Pressing at an end of the selection stretches it, and pressing inside slides it. Anywhere else,
// or when everything's selected, a new one begins.
pub fn Drag.begin(selected: Run, all: Run, cell: Int) -> Drag {
  if selected == all or not selected.has(cell) { return :sweep(cell) }
  if cell == selected.first { return :sweep(selected.last) }
  if cell == selected.last { return :sweep(selected.first) }
  :slide(selected, cell)
}

pub fn Drag.reaching(self, cell: Int, all: Run) -> Run {
  match self {
    :sweep(anchor) => Run.between(anchor, cell)
    :slide(run, grabbed) => {
      shift = (cell - grabbed).clamp(all.first - run.first, all.last - run.last)
      Run { first: run.first + shift, last: run.last + shift }
    }
  }
}

pub proof fn no_drag_leaves_the_row(selected: Run, all: Run, pressed: Int, reached: Int) {
  require all.first == 0
  require selected.is_within(all) and all.has(pressed) and all.has(reached)
  claim Drag.begin(selected, all, pressed).reaching(reached, all).is_within(all)
}

test "a drag sweeps, stretches or slides, and stays inside the row" {
  (selected, all) = (Run.between(3, 6), Run.between(0, 9))
  for (from, to, first, last) in [
    (8, 1, 1, 8), (3, 1, 1, 6), (6, 1, 1, 3), (4, 5, 4, 7), (4, 9, 6, 9), (5, 0, 0, 3),
  ] {
    expect Drag.begin(selected, all, from).reaching(to, all) == Run { first, last }
  }

  expect Drag.begin(all, all, 0).reaching(2, all) == Run.between(0, 2)
}
