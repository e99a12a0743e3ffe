// The reasons for leaving that are ticked, and so count toward turnover. There's always one.
import ./person { Reason }

pub data Reasons { resigned: Bool, dismissed: Bool, laid_off: Bool, retired: Bool }
  where resigned or dismissed or laid_off or retired

pub const all_reasons = Reasons { resigned: true, dismissed: true, laid_off: true, retired: true }

pub fn Reasons.has(self, reason: Reason) -> Bool {
  match reason {
    :resigned => @resigned
    :dismissed => @dismissed
    :laid_off => @laid_off
    :retired => @retired
  }
}

pub fn Reasons.list(self) -> List<Reason> { Reason.all.filter(reason => @has(reason)) }

pub fn Reasons.from_list(ticked: [Reason]) -> Reasons? {
  claim (result is none) == ticked.is_empty()
  claim if result is some(made) {
    every reason: Reason { made.has(reason) == ticked.has(reason) }
  }

  if ticked.is_empty() { return none }
  Reasons {
    resigned: ticked.has(:resigned),
    dismissed: ticked.has(:dismissed),
    laid_off: ticked.has(:laid_off),
    retired: ticked.has(:retired),
  }
}

// Ticks or unticks one reason. Returns none if it's the last that's ticked.
pub fn Reasons.toggled(self, reason: Reason) -> Reasons? {
  claim (result is none) == every other: Reason { @has(other) == (other == reason) }
  claim if result is some(next) {
    every other: Reason { (next.has(other) == @has(other)) == (other != reason) }
  }

  Reasons.from_list(Reason.all.filter(it => if it == reason { not @has(it) } else { @has(it) }))
}
