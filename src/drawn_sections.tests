// Reads drawn rows for students and sections, while the sections and the due date are edited. They
// are judged by a plain model, and by the harm that must never happen. A time is a day in January.
import random { Rng }
import ./course { Course }
import ./coursework
import ./gradebook { Gradebook, Source }
import ./records { Imported }
import ./samples { given, json_with_sections }

const everyone: List<Text> = ["ann", "bob"]
const section_names: List<Text> = ["tue", "thu"]
const runs_per_term = 30

data Policy { due: Int = 15, sections: Map<Text, List<Text>> = Map() }
data Row { cell: Text, until: Int }

// The last row that reached a student through a cell.
data Held { student: Text, cell: Text, until: Int, counts: Bool }

data Model {
  held: List<Held> = [],
  added: Int = 0,
  corrections: List<Text> = [],
  news: List<Held> = [],  // What the run's new and correcting rows left.
}

fn time_text(day: Int) -> Text { "2027-01-{day} 23:59" }

fn Held.text(self) -> Text {
  if @counts { time_text(@until) } else { "none" }
}

fn Policy.edit_one(edit self, edit rng: Rng) {
  if rng.below(4) == 0 { @due = 14 + rng.below(3) }
  var members = everyone.filter(_ => rng.below(4) > 0)
  rng.shuffle(edit members)
  @sections[section_names[rng.below(2)]] = members
}

fn Policy.course(self) -> Course {
  listed = @sections.map((name, ids) => "\"{name}\": [{ids.map(id => "\"{id}\"").join(", ")}]")
  Course.parse(
    json_with_sections(listed.join(", ")).replace(time_text(15), time_text(@due))
  ) catch _ {
    panic("it's valid")
  }
}

fn Policy.named_by(self, cell: Str) -> List<Text>? {
  if cell.strip_prefix("section:") is some(name) { @sections.get(name) } else { [cell] }
}

// A term of runs, before each of which the policy may be edited.
data Runs { rng: Rng, policy: Policy = Policy {}, started: Int = 0 }

fn Runs.new(seed: u64) -> Runs { Runs { rng: random.new(seed) } }

// Returns false once the term is over.
fn Runs.start_next(edit self) -> Bool {
  if @started == runs_per_term { return false }
  if @started == 0 or @rng.below(3) == 0 { @policy.edit_one(edit @rng) }
  @started += 1
  true
}

fn Runs.draw_rows(edit self, most: Int) -> List<Row> {
  cells = everyone + section_names.map(name => "section:{name}")
  List.filled_by(1 + @rng.below(most), _ => {
    Row { cell: cells[@rng.below(cells.size)], until: 14 + @rng.below(6) }
  })
}

// It's none if the run is refused.
fn read_rows(book: Gradebook, policy: Policy, rows: [Row]) -> Imported? {
  text = rows.map(row => "{row.cell},hw1,{time_text(row.until)}").join("\n")
  records.read_into(book, policy.course(), given(extensions: text)) catch _ { return none }
}

fn extension_in(book: Gradebook, id: Str) -> Text {
  book.student(id).entry("hw1").longest_extension().map(until => "{until}") else "none"
}

fn deadline_in(book: Gradebook, policy: Policy, id: Str) -> Text {
  "{coursework.deadline(book.student(id).entry("hw1"), policy.course().assignments[0].due)}"
}

fn Model.extension(self, id: Str) -> Text {
  days = @held.filter(one => one.student == id and one.counts).map(one => one.until)
  days.max().map(day => time_text(day)) else "none"
}

// The students who are said to still have an extension.
fn Model.outlasting(self) -> List<Text> {
  var students = List<Text>()
  for row in @news {
    if @held.any(one => one.student == row.student and one.counts and one.until > row.until) {
      students.push_unique(row.student)
    }
  }

  students
}

// Returns what the row gives the student, or none if it's too early.
fn Model.take_row(edit self, id: Str, row: Row, due: Int) -> Text? {
  last = copy @held.first_where(one => one.student == id and one.cell == row.cell)
  is_repeat = last?.until == row.until
  if row.until < due and not is_repeat { return none }

  counts = row.until > due or (is_repeat and last?.counts == true)
  now = Held { student: id, cell: row.cell, until: row.until, counts }
  @held.retain(one => one.student != id or one.cell != row.cell)
  @held.push(now)
  if last is none { @added += 1 }
  if last?.text() != now.text() { @news.push(now) }
  if last is some(was) and was.text() != now.text() {
    @corrections.push("{id}'s extension for hw1, from {was.text()} to {now.text()}")
  }

  now.text()
}

// It's none if the run is refused.
fn Model.after(self, policy: Policy, rows: [Row]) -> Model? {
  var model = Model { held: @held }, said = Map<(Text, Text), Text>()
  for row in rows {
    students = try policy.named_by(row.cell)
    if students.is_empty() and row.until < policy.due { return none }
    for id in students {
      text = try model.take_row(id, row, policy.due)
      if said.get_or_insert((row.cell, id), text) != text { return none }
    }
  }

  model
}

test "rows for sections and students agree with the model" (seed: u64) {
  var runs = Runs(seed), book = Gradebook {}, model = Model {}
  while runs.start_next() {
    rows = runs.draw_rows(most: 3)
    found = read_rows(book, runs.policy, rows)
    expected = model.after(runs.policy, rows)
    expect (found is none) == (expected is none)

    imported = found else continue
    model = expected else continue
    book = imported.book
    expect (imported.added, imported.corrections) == (model.added, model.corrections)
    for id in everyone { expect extension_in(book, id) == model.extension(id) }
    expect imported.longer.map((id, until) => "{id.student} {id.assignment} {until}")
      == model.outlasting().map(id => "{id} hw1 {model.extension(id)}")
  }
}

// The tests from here on don't ask the model, which could share a mistake in the rules.
test "reading the last run's rows again changes nothing" (seed: u64) {
  var runs = Runs(seed), book = Gradebook {}
  while runs.start_next() {
    rows = runs.draw_rows(most: 3)
    book = read_rows(book, runs.policy, rows)?.book else continue

    // Only a cell's last withdrawal is saved, so one at an old due date is refused once it's
    // replaced.
    has_replaced_row = rows.any(row => {
      row.until < runs.policy.due and rows.has(Row { ..row, until: runs.policy.due })
    })

    expect read_rows(book, runs.policy, rows)
      == if has_replaced_row { none } else { Imported { book } }
  }
}

test "a section's rows never leave a student worse off than having none of them" (seed: u64) {
  var runs = Runs(seed), book = Gradebook {}
  while runs.start_next() {
    rows = runs.draw_rows(most: 1)
    book = read_rows(book, runs.policy, rows)?.book else book

    // A new section is given an extension, which is then corrected or withdrawn.
    member = runs.rng.below(2)
    var snowed = copy runs.policy, later = copy book
    snowed.sections["snow"] = [everyone[member]]
    due = runs.policy.course().assignments[0].due
    for _ in 0..3 {
      row = Row { cell: "section:snow", until: runs.policy.due + runs.rng.below(5) }
      later = read_rows(later, snowed, [row])?.book else panic("that row is right")
      deadlines = [book, later].map(
        one => coursework.deadline(one.student(everyone[member]).entry("hw1"), due)
      )
      expect "{deadlines[1]}" == ["{deadlines[0]}", time_text(row.until)].max()
      expect later.student(everyone[1 - member]) == book.student(everyone[1 - member])
    }
  }
}

// Each cell's rows are also read into a gradebook of their own, where no other row can harm them.
test "a student's deadline is the latest that any cell's rows would give alone" (seed: u64) {
  var runs = Runs(seed), book = Gradebook {}
  var alone = Map<Text, Gradebook>()
  while runs.start_next() {
    rows = runs.draw_rows(most: 1)
    edit own_book = alone.get_or_insert(rows[0].cell, Gradebook {})
    own_book = read_rows(own_book, runs.policy, rows)?.book else own_book
    book = read_rows(book, runs.policy, rows)?.book else book

    for id in everyone {
      expect deadline_in(book, runs.policy, id)
        == alone.map((_, one) => deadline_in(one, runs.policy, id)).max()
    }
  }
}

// Each extension that the gradebook has a row for, by its student and its source.
fn saved_extensions(book: Gradebook) -> Map<(Text, Source), Text> {
  var saved = Map<(Text, Source), Text>()
  for id in everyone {
    for source, row in book.student(id).entry("hw1").extensions {
      saved[(id, source)] = if row.is_granted { "{row.until}" } else { "none" }
    }
  }

  saved
}

test "the news of a run is exactly what it changed in the saved extensions" (seed: u64) {
  var runs = Runs(seed), book = Gradebook {}
  while runs.start_next() {
    rows = runs.draw_rows(most: 3)
    imported = read_rows(book, runs.policy, rows) else continue
    (before, after) = (saved_extensions(book), saved_extensions(imported.book))
    changes = before.filter_map((key, was) => {
      if after[key] == was { return none }
      "{key.0}'s extension for hw1, from {was} to {after[key]}"
    })

    expect imported.corrections.sorted() == changes.sorted()
    expect imported.added == after.size - before.size
    book = imported.book
  }
}

test "a run gives the deadlines that a run for each cell would, in any order" (seed: u64) {
  var runs = Runs(seed), book = Gradebook {}
  while runs.start_next() {
    var rows = runs.draw_rows(most: 4)
    together = read_rows(book, runs.policy, rows)?.book

    // The cells take their turns in a drawn order, and it's none if any of them is refused.
    var by_cell = rows.group_by(row => row.cell).values(), apart: Gradebook? = copy book
    runs.rng.shuffle(edit by_cell)
    for turn in by_cell {
      if apart is some(so_far) { apart = read_rows(so_far, runs.policy, turn)?.book }
    }

    expect (together is none) == (apart is none)

    runs.rng.shuffle(edit rows)
    shuffled = read_rows(book, runs.policy, rows)?.book
    book = together else continue
    for other in [apart, shuffled] {
      accepted = other else continue
      for id in everyone {
        expect deadline_in(accepted, runs.policy, id) == deadline_in(book, runs.policy, id)
      }
    }
  }
}
