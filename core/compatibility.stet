// The compatibility table.

import unicode
import ./chain { Finding, Outcome }
import ./schedule { Schedule }
import ./search { run_chains }
import ./suite { Suite, version_names }

// There's a row and a column for each version. A cell covers the chains that begin with a write by
// its row's version, after which that version and its column's both update and read.
pub type Table { pub readonly versions: List<Text>, cells: List<List<Outcome>> }
  claim @cells.size == @versions.size and every row in @cells { row.size == @versions.size }

internal fn Table.of<Stored: Key + Owned + Copy>(suite: Suite<Stored>) -> Table {
  claim result.versions == version_names(suite)

  count = suite.versions.size
  cells = List.filled_by(count, writer => {
    List.filled_by(count, other => run_chains(suite, Schedule.together([writer], [writer, other])))
  })

  Table { versions: version_names(suite), cells }
}

// What became of the records that `writer` wrote, in a fleet with `other`.
pub fn Table.outcome(self, writer: Str, other: Str) -> read Outcome {
  require @versions.has(writer) and @versions.has(other)

  @cells[@position(writer)][@position(other)]
}

// A misspelled name panics, since "not safe" would pass a test that expects that answer.
pub fn Table.is_safe_together(self, a: Str, b: Str) -> Bool {
  require @versions.has(a) and @versions.has(b)
  claim result == (@outcome(a, b).passed() and @outcome(b, a).passed())

  // Chains were run each way, and none of them showed anything that the user hadn't accepted.
  claim if result {
    @outcome(a, b).chains > 0
      and @outcome(a, b).findings.is_empty()
      and @outcome(b, a).chains > 0
      and @outcome(b, a).findings.is_empty()
  }

  @outcome(a, b).passed() and @outcome(b, a).passed()
}

// The findings of all the cells, row by row.
internal fn Table.findings(self) -> List<Finding> {
  claim every row in @cells {
    every cell in row {
      every finding in cell.findings {
        any own in result { identical(own, finding) }
      }
    }
  }

  @cells.flat_map(row => row.flat_map(cell => cell.findings))
}

internal fn Table.accepted(self) -> List<Finding> {
  @cells.flat_map(row => row.flat_map(cell => cell.accepted))
}

fn Table.position(self, name: Str) -> Int {
  claim @versions[result] == name

  @versions.find_where(version => version == name) else panic("the caller checked the name")
}

Table is Shown {
  fn text(self) -> Text {
    var heading: List<Text> = ["written by"]
    heading.extend(@versions.map(other => "with {other}"))
    heading.push("safe together with")

    var rows: List<List<Text>> = [heading]
    for writer in @versions {
      var row: List<Text> = [writer]
      for other in @versions { row.push(summary(@outcome(writer, other))) }
      partners = @versions.filter(other => other != writer and @is_safe_together(writer, other))
      row.push(if partners.is_empty() { "-" } else { partners.join(", ") })
      rows.push(row)
    }

    unicode.format_table(rows, []).trim_end()
  }
}

fn summary(outcome: Outcome) -> Str {
  if outcome.passed() {
    return if outcome.accepted.is_empty() { "ok" } else { "accepted" }
  }

  if outcome.findings.any(finding => finding.problem is :refused(_)) { "REFUSED" } else { "LOSS" }
}
