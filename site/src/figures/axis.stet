// A vertical axis that runs from zero to a round number.

pub data Axis { step: Int, top: Int }

// Returns an axis of at most five steps that has room for all these values.
pub fn Axis.fitting(values: [F64]) -> Axis {
  highest = max(values.map(value => value.ceil().to_int_clamped()).max() else 0, 1)
  var power = 1
  loop {
    for step in [power, 2 * power, 5 * power] {
      if highest <= 5 * step { return Axis { step, top: highest.ceil_div(step) * step } }
    }

    power *= 10
  }
}

pub fn Axis.ticks(self) -> List<Int> { List.filled_by(@top / @step + 1, index => index * @step) }

// Returns how far up the axis a value is, as a percentage.
pub fn Axis.height(self, value: F64) -> F64 { (100.0 * value / F64(@top)).round_to(2) }

expect Axis.fitting([3.0, 25.2]).ticks() == [0, 10, 20, 30]
expect Axis.fitting([1000.0]).ticks() == [0, 200, 400, 600, 800, 1000]
expect Axis.fitting([]).ticks() == [0, 1]
expect Axis.fitting([37.0]).height(10.0) == 25.0
