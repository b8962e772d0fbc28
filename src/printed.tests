// Reads a printed report back, so that a test can ask for a cell by its column's heading.

// A column that's under a policy's name is called by both, as in "guarded bound".
pub type Row { cells: Map<Text, Text> }

pub fn Row.text(self, column: Str) -> Str {
  @cells.get(column) else panic("the table has that column")
}

// This is none for a cell such as `none` or `-`.
pub fn Row.optional_number(self, column: Str) -> Int? { @text(column).to_int() }

pub fn Row.number(self, column: Str) -> Int {
  @optional_number(column) else panic("the cell is a number")
}

pub fn stage_rows(report: Str) -> List<Row> { rows_of(table_with(report, "priority")) }

pub fn chain_rows(report: Str) -> List<Row> { rows_of(table_with(report, "deadline")) }

fn table_with(report: Str, heading: Str) -> Str {
  report.split_text("\n\n").first_where(section => {
    section.lines().get(1) is some(headings) and headings.words().has(heading)
  }) else panic("the report has that table")
}

// The first line names the policies, and the second has the headings. Bars divide each line into
// the same groups of columns.
fn rows_of(table: Str) -> List<Row> {
  lines = table.lines()
  policies = lines[0].split('|').list()
  var columns = List<Text>()
  for group, headings in lines[1].split('|').list() {
    for heading in headings.words() {
      columns.push(if group == 0 { "{heading}" } else { "{policies[group].trim()} {heading}" })
    }
  }

  lines[2..].map(line => {
    words = line.words().filter(word => word != "|")
    expect words.size == columns.size
    var cells = Map<Text, Text>()
    for at, column in columns { cells[column] = words[at] }
    Row { cells }
  })
}
