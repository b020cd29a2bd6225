import ./toys { narrow, suite_of, wide }

test "each pair has its own verdict" {
  table = Table.of(suite_of([narrow("v1", :drop), narrow("v2", :keep), wide("v3")]))
  expect table.is_safe_together("v1", "v2") and table.is_safe_together("v2", "v3")
  expect table.is_safe_together("v1", "v1")
  expect not table.is_safe_together("v1", "v3")
}

test "passing in one direction isn't enough" {
  // In chains this short, the old version never edits a phone unless the new one wrote the record.
  table = Table.of(Suite { ..suite_of([narrow("old", :drop), wide("new")]), max_updates: 1 })
  expect table.outcome("old", "new").passed() and not table.outcome("new", "old").passed()
  expect not table.is_safe_together("old", "new") and not table.is_safe_together("new", "old")
}

test "a field that the new version adds to an old record has to survive too" {
  table = Table.of(suite_of([narrow("old", :drop), wide("new")]))
  [finding] = table.outcome("old", "new").findings else panic("expected one finding")
  expect finding.chain.map(step => step.version) == ["old", "new", "old", "new"]
  expect finding.step == 3
}
