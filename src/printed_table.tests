// Reads the tables of a report or a study back from its text, as a student would.

pub data Table {
  headings: List<Text>,
  rows: List<List<Text>>,  // a row lacks any cells that are blank at its end
  notes: List<Text>,       // the sentences directly under it
}

fn cells(line: Str) -> List<Text> {
  line.split_text("  ").filter(cell => not cell.is_blank()).map(cell => "{cell.trim()}")
}

// Returns the first table that has a column with this heading.
pub fn find_table(printed: Str, heading: Str) -> Table? {
  for paragraph in printed.split_text("\n\n") {
    lines = paragraph.lines().map(line => cells(line))
    if not lines[0].has(heading) { continue }

    end = lines.find_where(line => line.size == 1) else lines.size
    return Table { headings: lines[0], rows: lines[1..end], notes: lines[end..].join([]) }
  }

  none
}

pub fn table_with(printed: Str, heading: Str) -> Table {
  find_table(printed, heading) else panic("the printout has the table")
}

fn Table.place(self, heading: Str) -> Size {
  @headings.find(heading) else panic("the table has the column")
}

pub fn Table.column(self, heading: Str) -> List<Text> { @rows.map(row => row[@place(heading)]) }

pub fn Table.integers(self, heading: Str) -> List<Int> {
  @column(heading).map(cell => cell.replace(",", "").to_int() else panic("it's an integer"))
}

// Returns a cell of the row that begins with this title.
pub fn Table.cell(self, title: Str, heading: Str) -> Text {
  row = @rows.first_where(row => row[0] == title) else panic("the table has the row")
  row[@place(heading)]
}
