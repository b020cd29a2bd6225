import ./helpers { shown }
import ./survival { Fields }
import ./toys { Row, narrow, strict, suite_of, wide }
import ./version { Version }

test "each pair has its own verdict" {
  table = Table.of(suite_of([narrow("v1", :anew), narrow("v2", :writing_back), wide("v3")]))
  expect table.is_safe_together("v1", "v2") and table.is_safe_together("v2", "v3")
  expect table.is_safe_together("v1", "v1")
  expect not table.is_safe_together("v1", "v3")
}

test "passing in one direction isn't enough" {
  // In chains this short, the old version never edits a phone unless the new one wrote the record.
  table = Table.of(Suite { ..suite_of([narrow("old", :anew), wide("new")]), max_updates: 1 })
  expect table.outcome("old", "new").passed() and not table.outcome("new", "old").passed()
  expect not table.is_safe_together("old", "new") and not table.is_safe_together("new", "old")
}

test "a field that the new version adds to an old record has to survive too" {
  table = Table.of(suite_of([narrow("old", :anew), wide("new")]))
  [finding] = table.outcome("old", "new").findings else panic("expected one finding")
  expect finding.chain.map(step => step.version) == ["old", "new", "old", "new"]
  expect finding.step == 3
}

fn read_bo_as_b(row: Row) -> Fields {
  var fields = strict("").read(row)
  if fields.get("name") == "Bo" { fields["name"] = "B" }
  fields
}

test "a cell with a refusal and a loss prints as REFUSED, and no partners print as a dash" {
  table = Table.of(suite_of([Version { ..strict("v1"), read: read_bo_as_b }, wide("v2")]))
  expect "{table}" == """
    written by  with v1  with v2  safe together with
    v1          LOSS     REFUSED  -
    v2          REFUSED  ok       -
    """

  expect shown(table.outcome("v2", "v1").findings).has("""
    v1 misreads name: expected "Bo", found "B"
      1. v2 writes name = "Bo"
      2. v1 reads it  <- here
    """)
}
