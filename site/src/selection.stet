// All that the analyst has chosen, and how it's written in the page's address.
import ./invent/company { history_of }
import ./rules/calendar { Period }
import ./rules/person { Reason }
import ./rules/reasons { Reasons, all_reasons }
import ./rules/service { Band, Service }
import ./rules/units { Group, all_groups }

// Some neighboring months or bands of service, by position, with both ends included.
pub data Run { first: Int, last: Int } where first <= last

pub fn Run.between(one: Int, other: Int) -> Run {
  Run { first: min(one, other), last: max(one, other) }
}

pub fn Run.has(self, position: Int) -> Bool { @first <= position <= @last }

pub spec fn Run.is_within(self, all: Run) -> Bool { all.first <= @first and @last <= all.last }

pub fn Run.size(self) -> Int { @last - @first + 1 }

pub const all_months = Run { first: 0, last: calendar.month_count - 1 }
pub const all_bands = Run { first: 0, last: Band.all.size - 1 }

// The group is always one that this company has had.
pub data Selection {
  seed: u32 = 0,
  group: Group = :company,
  months: Run = Run { first: 12, last: 35 },
  bands: Run = all_bands,
  is_restated: Bool = false,
  reasons: Reasons = all_reasons,
} where history_of(seed).ever_has(group)

// An address can name another company's department, and so can a wedge that's fading out.
pub fn Selection.with_group(self, wanted: Group) -> Selection {
  claim result == Selection { ..self, group: result.group }
  claim result.group == wanted
    or (result.group == :company and not history_of(@seed).ever_has(wanted))

  Selection { ..self, group: if history_of(@seed).ever_has(wanted) { wanted } else { :company } }
}

pub fn period_of(months: Run) -> Period { calendar.months(months.first, months.last) }

pub fn service_of(bands: Run) -> Service { service.bands(bands.first, bands.last) }

pub fn months_label(months: Run) -> Text {
  first = calendar.month_label(months.first)
  if months.size() == 1 { first } else { "{first} – {calendar.month_label(months.last)}" }
}

pub fn Selection.address(self) -> Href {
  months = "{@months.first}-{@months.last}"
  bands = "{@bands.first}-{@bands.last}"
  chart = if @is_restated { "today" } else { "then" }
  rest: Href =
    "?company={@seed}&group={@group.label()}&months={months}&service={bands}&chart={chart}"

  // Each word has a hole of its own, since a comma inside one would be written as %2C.
  match @reasons.list().map(reason => reason.word) {
    [first] => "{rest}&reasons={first}"
    [first, second] => "{rest}&reasons={first},{second}"
    [first, second, third] => "{rest}&reasons={first},{second},{third}"
    else => rest
  }
}

// An address can be typed by hand, so any part of it that makes no sense gets its default.
pub fn Selection.from_address(query: fn(Str) -> Text?) -> Selection {
  usual = Selection {}
  label = query("group")
  rest = Selection {
    seed: read_seed(query("company")) else usual.seed,
    months: read_run(query("months"), all_months) else usual.months,
    bands: read_run(query("service"), all_bands) else usual.bands,
    is_restated: query("chart") == "today",
    reasons: read_reasons(query("reasons")) else usual.reasons,
  }

  rest.with_group(all_groups.first_where(group => group.label() == label) else usual.group)
}

fn read_reasons(text: Text?) -> Reasons? {
  written = try text
  words = written.split(',').list()
  Reasons.from_list(Reason.all.filter(reason => words.has(reason.word)))
}

fn read_seed(text: Text?) -> u32? { u32.of(try text?.to_int()) }

fn read_run(text: Text?, limits: Run) -> Run? {
  claim if result is some(run) { run.is_within(limits) }

  written = try text
  (before, after) = written.cut('-')
  (first, last) = (try before.to_int(), try after?.to_int())
  if limits.has(first) and limits.has(last) { Run.between(first, last) } else { none }
}
