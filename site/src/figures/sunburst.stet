// Lays a chart out as rings of wedges, in a circle whose center is at 0, 0.
import ../rules/calendar { Day }
import ../rules/chart { Chart }
import ../rules/person { Person }
import ../rules/scope { Scope }
import ../rules/units { Group, Team, all_groups }

// `start` and `end` are parts of a full turn, clockwise from the top.
pub data Wedge { key group: Group, count: Int, start: F64, end: F64, inner: F64, outer: F64 }

// The edges of the rings for the company, the divisions, the departments and the teams.
table ring_edges(root: Group) -> [F64; 5] {
  :company     => [54.0, 54.0, 116.0, 181.0, 199.0]
  :division(_) => [54.0, 54.0, 54.0, 120.0, 199.0]
  else         => [54.0, 54.0, 54.0, 54.0, 199.0]
}

// Returns a wedge for every group, always in the same order. Those that aren't under the root are
// folded flat, so that any layout can be blended into any other.
pub fn layout(scope: Scope, people: [Person], day: Day) -> List<Wedge> {
  chart = scope.history.chart_on(day)
  var places = Map<Group, (Int, Int)>()
  _ = line_up(edit places, chart, team_sizes(scope, people, day), :company, 0)
  (root_from, root_to) = places[scope.group]
  total = F64(max(root_to - root_from, 1))
  edges = ring_edges(scope.group)
  all_groups.map(group => {
    (from, to) = places[group]
    depth = chart.path_to(group).size
    Wedge {
      group,
      count: to - from,
      start: (F64(from - root_from) / total).clamp(0.0, 1.0),
      end: (F64(min(to, root_to) - root_from) / total).clamp(0.0, 1.0),
      inner: edges[depth - 1],
      outer: edges[depth],
    }
  })
}

fn team_sizes(scope: Scope, people: [Person], day: Day) -> List<Int> {
  var sizes = List.filled(Team.all.size, 0)
  for person in people {
    if person.team_on(day) is some(team) and scope.has_service(person, day) {
      sizes[Int(team)] += 1
    }
  }

  sizes
}

// Stands everyone in one line in the chart's order, and notes where each group begins and ends.
fn line_up(
  edit places: Map<Group, (Int, Int)>,
  chart: Chart,
  sizes: [Int],
  group: Group,
  from: Int,
) -> Int {
  var to = from
  if group is :team(team) { to += sizes[Int(team)] }
  for inner in all_groups {
    if chart.parent(inner) == group { to = line_up(edit places, chart, sizes, inner, to) }
  }

  places[group] = (from, to)
  to
}

// Returns the layout that's `progress` of the way from one to another, from 0 to 1.
pub fn blend(before: [Wedge], after: [Wedge], progress: F64) -> List<Wedge> {
  eased = progress * progress * (3.0 - 2.0 * progress)
  List.filled_by(after.size, at => Wedge {
    ..after[at],
    start: mix(before[at].start, after[at].start, eased),
    end: mix(before[at].end, after[at].end, eased),
    inner: mix(before[at].inner, after[at].inner, eased),
    outer: mix(before[at].outer, after[at].outer, eased),
  })
}

fn mix(from: F64, to: F64, part: F64) -> F64 { from + (to - from) * part }

pub fn Wedge.is_visible(self) -> Bool { @end > @start and @outer > @inner }

// Each edge is two arcs, since one arc can't go all the way round.
pub fn Wedge.outline(self) -> Text {
  middle = (@start + @end) / 2.0
  (forth, back) = ("A{@outer} {@outer} 0 0 1", "A{@inner} {@inner} 0 0 0")
  "M{point(@start, @outer)} {forth} {point(middle, @outer)} {forth} {point(@end, @outer)} "
    + "L{point(@end, @inner)} {back} {point(middle, @inner)} {back} {point(@start, @inner)}Z"
}

fn point(turn: F64, radius: F64) -> Text {
  angle = (360.0 * turn).to_radians()
  "{(radius * angle.sin()).to_fixed(2)} {(-radius * angle.cos()).to_fixed(2)}"
}

// Returns the transform that puts a label in the wedge, or none if there's no room. The label runs
// along the ring if it can, and otherwise outward. It's never upside down.
pub fn Wedge.label_transform(self) -> Text? {
  if @outer - @inner < 30.0 { return none }
  width = 5.8 * F64(@group.label().size)
  (turn, radius) = ((@start + @end) / 2.0, (@inner + @outer) / 2.0)
  arc = (360.0 * (@end - @start)).to_radians() * radius
  is_along = arc > width + 8.0 and (@outer - @inner < 70.0 or arc > 110.0)
  if not is_along and (arc < 13.0 or @outer - @inner < width + 4.0) { return none }
  degrees = 360.0 * turn + (if is_along { 90.0 } else { 0.0 })
  "translate({point(turn, radius)}) rotate({(degrees.floor_mod(180.0) - 90.0).to_fixed(1)})"
}
