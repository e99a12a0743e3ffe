// The rows of "Why people left", each with its figures on the chart that's shown and on the other.
import fields
import ../rules/exits { Exits }
import ../rules/person { Reason }
import ./wording { percent, unmarked }

pub data Row { reason: Reason, count: Int, rate: Text, other_count: Int, other_rate: Text }
pub Row is fields.Fields

pub fn rows(shown: [Exits], other: [Exits]) -> List<Row> {
  List.filled_by(shown.size, at => Row {
    reason: shown[at].reason,
    count: shown[at].count,
    rate: percent(shown[at].rate),
    other_count: other[at].count,
    other_rate: percent(other[at].rate),
  })
}

pub fn Row.reads_the_same(self) -> Bool {
  @count == @other_count and unmarked(@rate) == unmarked(@other_rate)
}
