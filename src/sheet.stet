// Reads a CSV file that someone keeps in a spreadsheet, and words what's wrong with it.
import csv
import unicode
import ./days { Day, DayCount, Span }

pub data Problem { file: Text, line: Int, message: Text }
pub data Refused { problems: List<Problem> }

pub fn Problem.text(self) -> Text { "{@file}, line {@line}: {@message}" }

// The cells are those of the columns that were asked for, with their spacing tidied.
pub type Row {
  file: Text,
  line: Int,
  number: Size,  // as a spreadsheet counts, in which a cell may have several lines
  cells: Map<Text, Text>,
}

// Returns the rows that aren't blank. The file has to have `columns`, and may have others too.
pub fn rows(file: Str, text: Str, columns: [Str]) -> List<Row> {
  read_rows(file, text, columns) catch csv.ParseError(e) {
    fail Refused { problems: [Problem { file, line: e.line, message: "{e.kind.message()}" }] }
  }
}

fn open(text: Str) -> csv.Reader {
  var reader = csv.named_reader(text, csv.guess_separator(text))
  reader.rename_columns(name => name.trim().lower_ascii())
  reader
}

fn read_rows(file: Str, text: Str, columns: [Str]) -> List<Row> {
  var reader = open(text), found = List<Row>()
  problems = columns
    .filter(column => not reader.names.any(name => name == column))
    .map(column => Problem { file, line: 1, message: "there's no column called {column}" })
  if not problems.is_empty() { fail Refused { problems } }

  while reader.next() {
    if reader.row.all(cell => cell.is_blank()) { continue }
    var cells = Map<Text, Text>()
    for column in columns {
      cell = reader.get(column) else panic("the header has every column")
      cells[column] = tidy(cell)
    }

    found.push(Row { file, line: reader.line, number: reader.row_number, cells })
  }

  found
}

fn tidy(cell: Str) -> Text { unicode.words(cell).join(" ") }

// Returns typed text as a cell that `Row.text` will read back unchanged.
pub fn as_cell(typed: Str) -> Text {
  var kept = ""
  for char in typed.chars {
    if char.is_space() or not char.is_unsafe_to_print() { kept.push_char(char) }
  }

  tidy(kept)
}

// Goes on past a bad row, so that all of a file's problems are reported together.
pub fn handle_all(all_rows: [Row], handle: fn(Row) fails Problem) {
  var problems = List<Problem>()
  for row in all_rows {
    handle(row) catch problem { problems.push(problem) }
  }

  refuse_if_any(problems)
}

pub fn refuse_if_any(problems: [Problem]) {
  claim fails == (problems.size > 0)

  if not problems.is_empty() {
    fail Refused { problems: problems.sorted_by(problem => problem.line) }
  }
}

pub fn Row.problem(self, message: Str) -> Problem { Problem { file: @file, line: @line, message } }

pub fn Row.cell(self, column: Str) -> Str {
  @cells.get(column) else panic("{column} wasn't among the columns that were asked for")
}

// Returns text that's safe to put on a screen or on paper, which may be empty.
pub fn Row.text(self, column: Str) -> Str {
  if @cell(column).chars.any(char => char.is_unsafe_to_print()) {
    fail @problem("{column} has a control character")
  }

  @cell(column)
}

pub fn Row.required(self, column: Str) -> Str {
  if @cell(column).is_empty() { fail @problem("{column} can't be blank") }
  @text(column)
}

// A blank is refused, since it could stand for an owner who hasn't been asked about privacy.
pub fn Row.yes_or_no(self, column: Str) -> Bool {
  match @cell(column).lower_ascii() {
    "yes" => true
    "no" => false
    else => fail @problem("{column} has to be yes or no")
  }
}

pub fn Row.positive(self, column: Str) -> Int {
  if @cell(column).to_int() is some(number) and number >= 1 { return number }
  fail @problem("{column} has to be a whole number, from 1 up")
}

pub fn Row.day_count(self, column: Str) -> DayCount {
  days.parse_day_count(@cell(column)) else fail @problem("{column} has to be a number of days")
}

pub fn Row.day(self, column: Str) -> Day {
  days.parse_day(@cell(column)) else fail @problem("{column} has to be a date, such as 2027-09-15")
}

// A blank last day leaves the span open.
pub fn Row.span(self, first: Str, last: Str) -> Span {
  span = Span { first: @day(first), last: if @cell(last).is_empty() { none } else { @day(last) } }
  if span.is_empty() { fail @problem("the {last} date is before the {first} date") }
  span
}

// Adds rows, whose cells are given by column, to a text that `rows` has accepted. What was there
// stays as it was written.
pub fn with_rows(text: Str, added: [Map<Text, Text>]) -> Text {
  columns = headings(text)
  with_changes(
    text,
    added.map(cells => csv.Change.append(columns.map(name => cells.get(name) else ""))),
  )
}

// Sets one cell in each row that's `chosen`, in a text that `rows` has accepted with these columns.
pub fn with_cells(
  text: Str,
  columns: [Str],
  column: Str,
  value: Str,
  chosen: fn(Row) -> Bool,
) -> Text {
  at = headings(text).find_where(name => name == column) else panic("the header has every column")
  all_rows = read_rows("", text, columns) catch _ { panic("the text has been read before") }
  with_changes(
    text,
    all_rows.filter(row => chosen(row)).map(row => csv.Change.set(row.number, at, value)),
  )
}

fn headings(text: Str) -> List<Text> {
  open(text).names catch _ { panic("the text has been read before") }
}

fn with_changes(text: Str, changes: [csv.Change]) -> Text {
  csv.with_changes(text, csv.Writer.for_programs(csv.guess_separator(text)), changes) catch _ {
    panic("the text has been read before")
  }
}
