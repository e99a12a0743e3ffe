// Bridges, and the differences between them, as the rows of a table.
import fields
import ../rules/bridge { Bridge }
import ../rules/crossing { Flow }
import ../rules/groups_inside { ParentChange }
import ../rules/history { History }
import ../rules/rate { Rate }
import ../rules/units { Group }
import ./phrase { Phrase }
import ./wording { signed }

// What a row is about. The table of redrawing has the first two, and "Groups inside" the others.
pub type Subject =
  | chart(is_restated: Bool)
  | reorg(index: Int)
  | group_inside(group: Group, comings_and_goings: List<ParentChange>)
  | total

// The table finds its columns by name, so each flow has a field that's named after it. Leavers are
// negative, so that every row adds up from left to right.
pub data Row {
  label: Text,
  subject: Subject,
  start: Int,
  hire: Int,
  transfer_in: Int,
  redrawn_in: Int,
  aged_in: Int,
  departure: Int,
  other_exit: Int,
  transfer_out: Int,
  redrawn_out: Int,
  aged_out: Int,
  end: Int,
  turnover: Rate? = none,
  apparent: Rate? = none,
  // A reorganization's row has no rates, but the difference that it makes to each.
  turnover_points: F64? = none,
  apparent_points: F64? = none,
}

pub Row is fields.Fields

spec fn column(shown: Row, flow: Flow) -> Int {
  match flow {
    :hire => shown.hire
    :transfer_in => shown.transfer_in
    :redrawn_in => shown.redrawn_in
    :aged_in => shown.aged_in
    :departure => shown.departure
    :other_exit => shown.other_exit
    :transfer_out => shown.transfer_out
    :redrawn_out => shown.redrawn_out
    :aged_out => shown.aged_out
  }
}

spec fn adds_up_across(shown: Row) -> Bool {
  shown.start + Flow.all.sum(flow => column(shown, flow)) == shown.end
}

fn counted(label: Str, subject: Subject, start: Int, end: Int, count: fn(Flow) -> Int) -> Row {
  Row {
    label,
    subject,
    start,
    hire: count(:hire),
    transfer_in: count(:transfer_in),
    redrawn_in: count(:redrawn_in),
    aged_in: count(:aged_in),
    departure: -count(:departure),
    other_exit: -count(:other_exit),
    transfer_out: -count(:transfer_out),
    redrawn_out: -count(:redrawn_out),
    aged_out: -count(:aged_out),
    end,
  }
}

pub fn row(label: Str, subject: Subject, source: Bridge) -> Row {
  claim result.start == source.start and result.end == source.end and adds_up_across(result)
  claim every flow: Flow { column(result, flow) == flow.sign * source.count(flow) }
  claim every rate in [result.turnover, result.apparent] {
    (rate?.person_days else 0) == source.person_days
  }

  counts = counted(label, subject, source.start, source.end, flow => source.count(flow))
  Row { ..counts, turnover: source.turnover(), apparent: source.apparent_turnover() }
}

spec fn is_gap(shown: Row, before: Bridge, after: Bridge) -> Bool {
  shown.start == after.start - before.start
    and shown.end == after.end - before.end
    and every flow: Flow {
      column(shown, flow) == flow.sign * (after.count(flow) - before.count(flow))
    }
}

fn difference(label: Str, index: Int, before: Bridge, after: Bridge) -> Row {
  claim is_gap(result, before, after) and adds_up_across(result)

  (start, end) = (after.start - before.start, after.end - before.end)
  Row {
    ..counted(label, :reorg(index), start, end, flow => after.count(flow) - before.count(flow)),
    turnover_points: points_between(before.turnover(), after.turnover()),
    apparent_points: points_between(before.apparent_turnover(), after.apparent_turnover()),
  }
}

// The rates are rounded first, so that a column adds up as it's printed.
fn points_between(before: Rate?, after: Rate?) -> F64? {
  (try after?.percent.to_fixed(1).to_float()) - (try before?.percent.to_fixed(1).to_float())
}

// Whether each column of the rows adds up to the whole gap between the two bridges.
spec fn explain(rows: [Row], before: Bridge, after: Bridge) -> Bool {
  rows.sum(it => it.start) == after.start - before.start
    and rows.sum(it => it.end) == after.end - before.end
    and every flow: Flow {
      rows.sum(it => column(it, flow)) == flow.sign * (after.count(flow) - before.count(flow))
    }
}

// Whether a row names a reorganization that made a difference, and has that difference.
spec fn is_a_share(shown: Row, stages: [Bridge]) -> Bool {
  shown.subject is :reorg(at)
    and 0 <= at < stages.size - 1
    and stages[at] != stages[at + 1]
    and is_gap(shown, stages[at], stages[at + 1])
}

// Returns a row for each reorganization that made a difference, given the restatement's stages.
pub fn effects(history: History, stages: [Bridge]) -> List<Row> {
  require stages.size == history.reorgs.size + 1
  claim explain(result, stages[0], stages[history.reorgs.size])
  claim every it in result { adds_up_across(it) and is_a_share(it, stages) }

  var rows = List<Row>()
  for index, reorg in history.reorgs {
    invariant explain(rows, stages[0], stages[index])
    invariant every it in rows { adds_up_across(it) and is_a_share(it, stages) }

    if stages[index] == stages[index + 1] { continue }
    rows.push(difference(reorg.change.title(), index, stages[index], stages[index + 1]))
  }

  rows
}

// A rate's column is named for the number inside it, which is what the table sorts by.
pub fn Row.cell(self, field: Str) -> Phrase {
  is_difference = @subject is :reorg(_)
  match field {
    "turnover.percent" => if is_difference { :points(@turnover_points) } else { :rate(@turnover) }
    "apparent.percent" => if is_difference { :points(@apparent_points) } else { :rate(@apparent) }
    else => {
      some(:int(count)) = fields.values(self).first_where(it => it.name == field)?.value
        else panic("no count has that name")
      is_change = is_difference or Flow.from_name(field) is not none
      :words(if is_change { signed(count) } else { count.with_commas() })
    }
  }
}
