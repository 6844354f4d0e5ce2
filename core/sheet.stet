// The run sheet, which says what to do to each unit, and how it's printed.

import csv
import unicode { Align, format_table }

// The heading of a sheet's first column, which no level or factor may share.
pub const order_heading = "run order"

pub data RunSheet {
  // The names of the levels and the factors, in the design's order.
  levels: List<Text>,
  factors: List<Text>,
  // One for each observation, in the order that they should be done.
  runs: List<Run>,
}

pub data Run {
  // The position at each level, counting from 1 in each enclosing unit. So [2, 1] is the first tray
  // of the second oven.
  units: List<Int>,
  // The value of each factor.
  values: List<Text>,
}

// Lines the sheet up in columns, for printing.
pub fn RunSheet.table(self) -> Text {
  rows = List.filled_by(@runs.size + 1, line => @row(line))
  format_table(rows, List.filled(@levels.size + 1, Align.right))
}

// Careful: values are written exactly, so that codes such as "+" and "-" read back unchanged. A
// spreadsheet would run one that starts with = as a formula.
pub fn RunSheet.csv(self) -> Text {
  var writer = csv.Writer.for_programs(',')
  for line in 0..=@runs.size { writer.write_row(@row(line)) }
  writer.take_text()
}

// Returns the cells of one line. Line 0 has the headings.
fn RunSheet.row(self, line: Int) -> List<Text> {
  if line == 0 { return ["{order_heading}"] + @levels + @factors }

  run = @runs[line - 1]
  ["{line}"] + run.units.map(position => "{position}") + run.values
}
