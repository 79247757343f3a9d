// Reads the rows of CSV files, and lists those that are wrong. It doesn't know what a row means.
import csv
import ./refusal { Refused }

// `file_id` is the same for every name of a file. Without one, the name stands for the file.
pub data Sheet { name: Text, text: Text, file_id: Text? = none }

// The failure for a row that's wrong.
pub data BadRow { reason: Text }

// The first problem of each wrong row, by its file and its line, where the header's is 0.
pub type Problems { by_row: Map<(Text, Int), Text> }

pub fn Problems.new() -> Problems { Problems { by_row: Map() } }

// Several options may name one file, so a row can be found wrong more than once.
fn Problems.add(edit self, sheet: Sheet, line: Int, problem: Str) {
  row = (sheet.file_id else sheet.name, line)
  if not @by_row.has(row) { @by_row[row] = "{sheet.name}: {problem}" }
}

pub fn Problems.refuse_if_any(self) {
  if not @by_row.is_empty() { fail Refused { problems: @by_row.values() } }
}

// Passes `add` each row that can be read. Any other row, or one that `add` rejects, is a problem.
pub fn each_row<Row: csv.Csv + Owned>(
  sheets: [Sheet],
  edit problems: Problems,
  add: fn(Row) fails BadRow,
) {
  for sheet in sheets {
    var reader = csv.named_line_reader(',')  // This kind of reader can go on after a broken row.
    reader.max_row_bytes = max(reader.max_row_bytes, sheet.text.size)
    header_end = read_header<Row>(sheet.text, edit reader) catch BadRow(bad) {
      problems.add(sheet, line: 0, problem: bad.reason)
      continue
    }

    lines = sheet.text.lines()
    for at in header_end..=lines.size {
      step = if at < lines.size { reader.add_line("{lines[at]}\n") } else { reader.end() }
      if step is :need_input { continue }
      {
        if step is :invalid(kind) { fail BadRow { reason: "{kind.message()}" } }
        if reader.row.all(cell => cell.is_blank()) { continue }  // Spreadsheets leave such rows.
        add(reader.decode<Row>(csv.RecordOptions { trim_cells: true }))
      } catch e {
        reason = match e {
          csv.RecordError(error) => "{error.column}: {error.message}"
          BadRow(bad) => bad.reason
        }

        line = header_end + reader.line - 1
        problems.add(sheet, line, "line {line}: {reason}")
      }
    }
  }
}

// Gives the reader a tidied copy of the header, as its first line. Returns the number of the line
// on which the real one ends.
fn read_header<Row: csv.Csv>(text: Str, edit reader: csv.LineReader) -> Int {
  var header = csv.reader(text, ',')
  _ = header.next() catch e { fail BadRow { reason: "line {e.line}: {e.kind.message()}" } }
  needed = csv.column_names<Row>()
  names = header.row.map(name => name.trim().lower_ascii())
  if needed.first_where(name => not names.has(name)) is some(name) {
    fail BadRow { reason: "the first line has no column named {name}" }
  }

  // The other columns are left without names, so it doesn't matter if two had the same.
  tidied = names.map(name => if needed.has(name) { "{name}" } else { "" }).join(",")
  if reader.add_line("{tidied}\n") is :invalid(kind) {
    fail BadRow { reason: "line {header.line}: {kind.message()}" }
  }

  header.line + header.row.sum(name => name.count("\n"))
}
