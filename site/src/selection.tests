import ./rules/units { Department, Team }

fn read(pairs: [(Text, Text)]) -> Selection {
  Selection.from_address(name => pairs.first_where(pair => pair.0 == name)?.1)
}

test "an address gives every part of a selection" {
  pairs: List<(Text, Text)> = [
    ("company", "7"),
    ("group", "Live chat"),
    ("months", "59-3"),
    ("service", "1-2"),
    ("chart", "today"),
    ("reasons", "retired,quit,laid-off,retired"),
  ]
  expect read(pairs) == Selection {
    seed: 7,
    group: :team(:live_chat),
    months: Run { first: 3, last: 59 },
    bands: Run { first: 1, last: 2 },
    is_restated: true,
    reasons: Reasons { resigned: false, dismissed: false, laid_off: true, retired: true },
  }
}

test "nonsense in an address is ignored" {
  name = each("company", "group", "months", "service", "chart", "reasons")
  expect read([(name, each("", "x", "-1", "3-", "0-60", "1--2", "99999999999999999999"))])
    == Selection {}
}

test "an address selects a department exactly when its company has had it" (seed: u32) {
  history = history_of(seed)
  for department in Department.all {
    has_opened = Team.all.any(team => team.first_department == department)
      or history.reorgs.any(reorg => reorg.change is :split(_, opened, _) and opened == department)
    expect read([("company", "{seed}"), ("group", Text(department.label)), ("chart", "today")])
      == Selection {
        seed,
        group: if has_opened { :department(department) } else { :company },
        is_restated: true,
      }
  }
}

test "the ticked reasons read back from the address that's written for them" (ticked: Reasons) {
  chosen = Selection { reasons: ticked }
  written = "{chosen.address()}"
  pairs = written[1..].split('&')
    .list()
    .map(part => (Text(part.cut('=').0), Text(part.cut('=').1 else "")))
  expect read(pairs) == chosen
  expect written.contains("reasons=") == (ticked != all_reasons)
}

expect months_label(Run { first: 2, last: 2 }) == "Mar 2022"
expect months_label(all_months) == "Jan 2022 – Dec 2026"
