// How long to draw a bar, as a percentage of the room that it has.

// A vertical axis that runs from zero to a round number.
pub data Axis { step: Int, top: Int }

// Returns an axis of at most five steps that has room for all these values.
pub fn Axis.fitting(values: [F64]) -> Axis {
  highest = max(values.map(value => value.ceil().to_int_clamped()).max() else 0, 1)
  var power = 1
  loop {
    for step in [power, 2 * power, 5 * power] {
      if highest <= 5 * step { return Axis { step, top: highest.ceil_div(step) * step } }
    }

    power *= 10
  }
}

pub fn Axis.ticks(self) -> List<Int> { List.filled_by(@top / @step + 1, index => index * @step) }

pub fn Axis.height(self, value: F64) -> F64 { percent_of(value, @top) }

// Bars that are labeled with their counts have no axis, so the peak can fill all of their room.
pub type Scale { peak: Int }

pub fn Scale.fitting(counts: [Int]) -> Scale { Scale { peak: max(counts.max() else 0, 1) } }

pub fn Scale.length(self, count: Int) -> F64 { percent_of(F64(count), @peak) }

fn percent_of(value: F64, whole: Int) -> F64 { (100.0 * value / F64(whole)).round_to(2) }

expect Axis.fitting([3.0, 25.2]).ticks() == [0, 10, 20, 30]
expect Axis.fitting([1000.0]).ticks() == [0, 200, 400, 600, 800, 1000]
expect Axis.fitting([]).ticks() == [0, 1]
expect Axis.fitting([37.0]).height(10.0) == 25.0
expect Scale.fitting([10, 37]).length(37) == 100.0 and Scale.fitting([0]).length(0) == 0.0
