// Most of these use files of marks, which are read after Ann's first attempt has been saved.
import ./course { Percent }
import ./gradebook { Gradebook }
import ./records { Imported, Sheets }
import ./samples { book_with, given, problems_with, sample_course }

fn saved_book() -> Gradebook { book_with("ann,hw1,1,2027-01-17 10:00", "ann,hw1,1,88.5") }

fn marks_file(text: Str) -> Sheets { Sheets { marks: [Sheet { name: "m.csv", text }] } }

fn read_files(files: Sheets) -> Imported { records.read_into(saved_book(), sample_course(), files) }

fn problems(files: Sheets) -> List<Text> { problems_with(saved_book(), sample_course(), files) }

fn anns_mark(files: Sheets) -> Percent? {
  read_files(files).book.student("ann").entry("hw1").submissions[1].mark
}

test "a cell that doesn't fit, or a broken row, is refused" {
  row = each(
    "ann,hw1,1,101",
    "ann,hw1,1,-1",
    "ann,hw1,1,A",
    "ann,hw1,0,50",
    "ann,hw1,1",
    `ann,"hw1`,
  )
  found = problems(given(marks: row))
  expect found.size == 1 and found[0].starts_with("m.csv: line 2")
}

test "a row with a missing cell doesn't hide the bad rows after it" {
  expect problems(given(marks: "ann,hw1,1\nanne,hw1,1,70")) == [
    "m.csv: line 2: a row has a different number of cells than the header",
    `m.csv: line 3: the course has no student "anne"`,
  ]
}

// Lines of a file of marks that has a column of comments.
table Line    | text: Str                   | is_bad: Bool {
  good        | "ann,hw1,1,70,fine"         | false
  empty       | ""                          | false
  blank_cells | ",,,,"                      | false
  two_lines   | "ann,hw1,1,70,\"one\ntwo\"" | false
  unknown     | "anne,hw1,1,70,"            | true
  misfit      | "ann,hw1,1,A,"              | true
  short       | "ann,hw1,1"                 | true
  long        | "ann,hw1,1,70,ok, thanks"   | true
  stray_quote | "ann,hw1,1,70,a 6\" ruler"  | true
  after_quote | "ann,hw1,1,70,\"so\" there" | true
}

test "exactly the bad rows are listed, each at its line" (lines: List<Line>, has_cr: Bool) {
  var text = each("", "\n") + "student,assignment,attempt,percent," + each("note", "\"a\nnote\"")
  var expected = List<Text>()
  for line in lines {
    text.add(if has_cr { "\r\n" } else { "\n" })
    if line.is_bad { expected.push(" line {text.count("\n") + 1}") }
    text.add(line.text)
  }

  found = problems(marks_file(text))
  expect found.map(problem => "{problem.split(':').get(1) else ""}") == expected
}

test "a file with no header isn't taken for an empty one" {
  expect problems(marks_file(each("", "ann,hw1,1,70\n")))
    == ["m.csv: the first line has no column named student"]
}

test "a wrong header is listed once, with its first problem" {
  (header, first) = each(("", "student"), ("student,assignment,attempt", "submitted"))
  file = [Sheet { name: "work.csv", text: header }]
  expect problems(Sheets { submissions: file, marks: file, extensions: file })
    == ["work.csv: the first line has no column named {first}"]
}

test "a spreadsheet's export is read" {
  text = "\u{feff}Percent, Student,Comment,Assignment,Attempt\r\n70, ann ,\"ok, thanks\",hw1,1\r\n,,,,\r\n"
  expect anns_mark(marks_file(text)) == 70
}

test "other columns are ignored, even if two have the same name" {
  text = "student,assignment,attempt,comment,percent,comment\nann,hw1,1,ok,70,good\n"
  expect anns_mark(marks_file(text)) == 70
}

test "no other column changes what's read" (others: List<(u8, Text, Text)>) {
  mark_columns: List<Text> = ["student", "assignment", "attempt", "percent"]
  var header = copy mark_columns
  var row: List<Text> = ["ann", "hw1", "1", "70"]
  for (place, name, cell) in others + others {
    if mark_columns.has(name.trim().lower_ascii()) { continue }
    at = Int(place) % (header.size + 1)
    header.insert(at, name)
    row.insert(at, cell)
  }

  var writer = csv.Writer.for_programs(',')
  writer.write_row(header)
  writer.write_row(row)
  expect read_files(marks_file(writer.take_text())) == read_files(given(marks: "ann,hw1,1,70"))
}

test "a column that's needed can't be given twice" {
  text = "student,assignment,attempt,percent,Percent\nann,hw1,1,70,80\n"
  expect problems(marks_file(text)) == ["m.csv: line 1: two columns have the same name"]
}
