// Reads back what `run` printed. A table is found by its title, and a column by its heading.
import server/scenarios { CommandResult }

pub table Table | title: Str {
  routines      | "Cycles in each routine"
  loads         | "Guesses made by each load"
  accesses      | "Misses, and cycles saved or lost, at each load and store"
  charges       | "Whose guesses saved or cost cycles"
  events        | "Events"
}

// All that was printed before the table's title.
pub fn text_before(ended: CommandResult, wanted: Table) -> Text {
  (before, some(_)) = ended.stdout.cut_text("{wanted.title}\n") else panic("there's no such table")
  before
}

// The table's lines, from its title on, or none if it wasn't printed.
pub fn text_of(ended: CommandResult, wanted: Table) -> Text? {
  rest = try ended.stdout.cut_text("{wanted.title}\n").1
  "{wanted.title}\n{rest.cut_text("\n\n").0.trim_end()}\n"
}

// Columns are at least two spaces apart. An empty cell is left out.
pub fn cells_of(line: Str) -> List<Text> {
  line.split_text("  ").filter(cell => not cell.is_empty()).map(cell => "{cell.trim()}")
}

pub fn number_in(cell: Str) -> Int { cell.replace(",", "").to_int() else panic("it's a number") }

pub data Row { headings: List<Text>, cells: List<Text> } where headings.size == cells.size

pub fn Row.cell(self, heading: Str) -> Text {
  @cells[@headings.find_where(each => each == heading) else panic("there's no such column")]
}

pub fn Row.number(self, heading: Str) -> Int { number_in(@cell(heading)) }

// The rows below the headings. It can't read the events, since they have empty cells.
pub fn rows_of(ended: CommandResult, wanted: Table) -> List<Row> {
  text = text_of(ended, wanted) else panic("there's no such table")
  lines = text.lines()
  lines[2..].map(line => Row { headings: cells_of(lines[1]), cells: cells_of(line) })
}

// The first row that begins with this name.
pub fn row_of(ended: CommandResult, wanted: Table, name: Str) -> Row {
  rows_of(ended, wanted).first_where(row => row.cells[0] == name) else panic("there's no such row")
}

// The row for the whole program's cycles.
pub fn total_row(ended: CommandResult) -> Row { row_of(ended, :routines, "(all)") }

// Each access's rows in the --blame table add up to its saved, crowding and bus.
pub fn expect_all_charged(ended: CommandResult) {
  charges = rows_of(ended, :charges)
  for access in rows_of(ended, :accesses) {
    named = charges.filter(charge => charge.cell("access") == access.cell("access"))
    for column in ["saved", "crowding", "bus"] {
      expect named.sum(charge => charge.number(column)) == access.number(column)
    }
  }
}
