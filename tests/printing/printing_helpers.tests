// What the tests of printing share.
import ties { Query }

pub const required = "missing: every legal answer has it"

pub data Doc { id: Int, title: Text, body: Text }

pub fn alphabetical(rows: [Text]) -> Query<Text> { Query.of(rows).order_by(row => row) }

// What a report prints for a row, when that's all that it lists.
pub fn printed<Row: Key + Copy + Owned + Shown>(row: Row) -> Text {
  report = "{Query<Row>.of([row]).check([])}"
  report.lines()[1].trim_prefix("+  0  ").trim_suffix("  {required}")
}

// The lines after the counts.
pub fn listed(report: Str) -> List<Text> { report.lines()[1..].map(line => copy line) }
