// Bridges, and the differences between them, as the rows of a table.
import fields
import ../rules/bridge { Bridge }
import ../rules/crossing { Flow }
import ../rules/history { History }
import ./wording { percent, signed }

// The table finds its columns by name, so each flow has a field that's named after it. Leavers are
// negative, so that every row adds up from left to right.
pub data Row {
  label: Text,
  reorg_index: Int? = none,
  start: Int,
  hire: Int,
  transfer_in: Int,
  redrawn_in: Int,
  aged_in: Int,
  departure: Int,
  transfer_out: Int,
  redrawn_out: Int,
  aged_out: Int,
  end: Int,
  turnover: F64? = none,
  apparent: F64? = none,
}

pub Row is fields.Fields

fn counted(label: Str, start: Int, end: Int, count: fn(Flow) -> Int) -> Row {
  Row {
    label,
    start,
    hire: count(:hire),
    transfer_in: count(:transfer_in),
    redrawn_in: count(:redrawn_in),
    aged_in: count(:aged_in),
    departure: -count(:departure),
    transfer_out: -count(:transfer_out),
    redrawn_out: -count(:redrawn_out),
    aged_out: -count(:aged_out),
    end,
  }
}

pub fn row(label: Str, bridge: Bridge) -> Row {
  counts = counted(label, bridge.start, bridge.end, flow => bridge.count(flow))
  Row { ..counts, turnover: bridge.turnover(), apparent: bridge.apparent_turnover() }
}

fn difference(label: Str, before: Bridge, after: Bridge) -> Row {
  (start, end) = (after.start - before.start, after.end - before.end)
  Row {
    ..counted(label, start, end, flow => after.count(flow) - before.count(flow)),
    turnover: points_between(before.turnover(), after.turnover()),
    apparent: points_between(before.apparent_turnover(), after.apparent_turnover()),
  }
}

// The rates are rounded first, so that a column adds up as it's printed.
fn points_between(before: F64?, after: F64?) -> F64? {
  (try after?.to_fixed(1).to_float()) - (try before?.to_fixed(1).to_float())
}

// Returns a row for each reorganization that made a difference, given the restatement's stages.
pub fn effects(history: History, stages: [Bridge]) -> List<Row> {
  var rows = List<Row>()
  for index, reorg in history.reorgs {
    if stages[index] == stages[index + 1] { continue }
    effect = difference(reorg.change.title(), stages[index], stages[index + 1])
    rows.push(Row { ..effect, reorg_index: index })
  }

  rows
}

pub fn Row.cell(self, field: Str) -> Text {
  is_difference = @reorg_index is not none
  match fields.values(self).first_where(it => it.name == field)?.value {
    some(:int(count)) if is_difference or Flow.from_name(field) is not none => signed(count)
    some(:int(count)) => count.with_commas()
    some(:float(rate)) => if is_difference { wording.points(rate) } else { percent(rate) }
    else => percent(none)
  }
}
