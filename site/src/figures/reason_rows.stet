// The rows of "Why people left", each with its figures on the chart that's shown and on the other.
import fields
import ../rules/exits { Exits }
import ../rules/person { Reason }
import ../rules/rate { Rate }

pub data Row { reason: Reason, count: Int, rate: Rate?, other_count: Int, other_rate: Rate? }
pub Row is fields.Fields

pub fn rows(shown: [Exits], other: [Exits]) -> List<Row> {
  List.filled_by(shown.size, at => Row {
    reason: shown[at].reason,
    count: shown[at].count,
    rate: shown[at].rate,
    other_count: other[at].count,
    other_rate: other[at].rate,
  })
}
