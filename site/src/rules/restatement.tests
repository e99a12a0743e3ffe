import ./small_company

test "only the reorganization that redrew a group changes its bridge" {
  scope = Scope { history: small_company.history(), group: :department(:marketing) }
  found = stages(scope, small_company.people(), Period { eve: 0, last: 100 })

  // Dee was hired into Brand, and so becomes one of Marketing's hires once the merger is backdated.
  expect found.map(it => (it.count(:hire), it.count(:redrawn_in))) == [(0, 1), (0, 1), (1, 0)]
}
