// Runs the real main through whole terms, in which the course is edited between runs, and judges
// what it prints and writes. The first two tests do that by the model, and the rest without it.
import random { Rng }
import server/scenarios { CommandResult, read_file, run_command, write_file }
import ./model { Piece, Plan, Record, Rules, Standing, Try }
import ./scenes { with_files }
import ./terms { Term, decimal }
import ./truths { Facts, check_text }

const runs_per_term = 20

// A drawn term, a run at a time.
data Runs { rng: Rng, term: Term, left: Int = runs_per_term }

fn Runs.new(seed: u64, uses_dates: Bool) -> Runs {
  var rng = random.new(seed)
  term = Term.start(edit rng, uses_dates)
  Runs { rng, term }
}

// Returns the term as it is for the next run and as it was before, or none once it's over.
fn Runs.next(edit self) -> (Term, Term)? {
  if @left == 0 { return none }
  @left -= 1
  earlier = copy @term
  @term.advance(edit @rng)
  (@term, earlier)
}

// Runs `update` on the course in `folder`, and returns the notes that it wrote, by student.
fn update(folder: Str, term: Term, earlier: Term) -> Map<Text, Text> {
  notes_of(folder, run_update(folder, term, earlier, term.rows_since(earlier)))
}

fn run_update(folder: Str, term: Term, earlier: Term, rows: (Text, Text)) -> CommandResult {
  write_file("{folder}/course.json", term.course_json())
  write_file("tries.csv", rows.0)
  write_file("extensions.csv", rows.1)
  run_command(
    "update {folder} -s tries.csv -m tries.csv -e extensions.csv{term.date_since(earlier)}"
  )
}

fn notes_of(folder: Str, ran: CommandResult) -> Map<Text, Text> {
  expect ran.exit_code == 0 and ran.stderr == ""

  var notes = Map<Text, Text>()
  for line in ran.stdout.lines() {
    name = line.strip_prefix("  notes/") else continue
    student = name.cut('/').1?.strip_suffix(".txt") else panic("a note is named for its student")
    expect not notes.has(student)
    notes[student] = read_file("{folder}/notes/{name}") else panic("it listed this note")
  }

  notes
}

// The column of `grades` that has a task's score. Its days are in the next.
fn score_column(as_of: Int?, at: Int) -> Int {
  2 * at + if as_of is none { 4 } else { 6 }
}

// Checks a student's row of `grades` against their plan, and returns that plan and their drop.
fn plan_in(row: Str, student: Str, pieces: [Piece], allowance: Int) -> (Plan, Int?) {
  cells = row.split(',').list()
  as_of = pieces[0].as_of
  plan = List.filled_by(pieces.size, at => {
    cells[score_column(as_of, at) + 1].to_int() else panic("that's the days")
  })

  total = model.total(pieces, plan)
  dropped = pieces.find_where(piece => piece.task.name == cells[3])
  expect if dropped is some(at) {
    pieces[at].can_drop and pieces[at].counts()
  } else {
    cells[3] == ""
  }

  has_total = model.has_total(pieces)
  expect if has_total {
    model.total_without(pieces, plan, dropped) == total
  } else {
    dropped is none
  }

  shown = if has_total { decimal(model.rounded_total(total)) } else { "" }
  var expected = "{student},{shown},{allowance - plan.sum()},{cells[3]}"
  if as_of is not none {
    expected.add(",{decimal(model.counted(pieces))},{model.days_waiting(pieces, plan)}")
  }

  for at, piece in pieces {
    score = decimal(model.rounded_score(piece.score(plan[at])))
    is_scored = not piece.marked().is_empty() or piece.is_missing()
    expected.add(",{if is_scored { score } else { "" }},{plan[at]}")
  }

  expect row == expected
  (plan, dropped)
}

fn days_taken(before: Plan, after: Plan) -> Int {
  List.filled_by(before.size, at => max(before[at] - after[at], 0)).sum()
}

// Rules 1 to 4 of NOTES.md, by a search of every plan.
fn check_plan(pieces: [Piece], allowance: Int, previous: Plan, plan: Plan) {
  totals = Map.of(model.every_plan(pieces, allowance), other => (other, model.total(pieces, other)))
  highest = totals.values().max()
  best =
    totals.keys().filter(other => totals[other] == highest and model.kept(pieces, other) == other)
  expect best.has(plan)
  if best.has(previous) { expect plan == previous }

  // When days must move, the fewest are taken, and none is spent for nothing.
  kept = model.kept(pieces, previous)
  expect best.map(other => (days_taken(kept, other), other.sum())).min()
    == (days_taken(kept, plan), plan.sum())
}

// Returns all the notes of the term.
fn check_term(seed: u64, uses_dates: Bool) -> List<Text> {
  var runs = Runs(seed, uses_dates), latest = Map<Text, Facts>(), written = List<Text>()
  while runs.next() is some((term, earlier)) {
    notes = update("cs", term, earlier)
    expect notes.all((student, _) => term.enrolled.has(student))

    rows = run_command("grades cs").stdout.lines().map(row => "{row}")
    expect rows.size == 1 + term.enrolled.size
    allowance = term.rules.allowance
    for at, student in term.enrolled {
      pieces = model.pieces_of(term.rules, term.records_of(student), earlier.records_of(student))
      (plan, dropped) = plan_in(rows[1 + at], student, pieces, allowance)
      before = latest.get(student)?.now else Standing { allowance }
      check_plan(pieces, allowance, before.plan(pieces), plan)

      now = model.standing(pieces, allowance, plan)
      known = latest.get(student)?.pieces else []
      was_late = Map.of(known, piece => (piece.task.name, piece.most_days_late()))
      had_total = if latest.has(student) {
        model.has_total(known)
      } else {
        term.rules.as_of is none
      }

      facts = Facts { student, pieces, plan, dropped, before, now, was_late, had_total }
      expect notes.has(student) == (now != before)
      if notes.get(student) is some(note) {
        check_text(note, facts.note())
        written.push(note)
      }

      check_text(run_command("show cs {student}").stdout, facts.statement())
      latest[student] = facts
    }
  }

  expect update("cs", runs.term, runs.term).is_empty()
  written
}

test "every run of a term agrees with the model" (seed: u64) with scenarios {
  set_time_limit(120s)
  with_files([], () => { _ = check_term(seed, each(false, true)) })
}

// Some of these are rare. If a change to the drawing loses one, try more seeds.
const phrases: List<Text> = [
  "has been marked",
  "still rounds to",
  "took",
  "can now take at most",
  "extension leaves less",
  "less late than",
  "would now save nothing",
  "save more elsewhere",
  "a smaller allowance",
  "Your allowance went",
  "With your days left",
  "With your other days left",
  "a little less",
  "no mark yet",
  "Your extension to",
  "This one counts",
  "until it's marked",
  "For now, this is",
  "pulls your total",
  "no weight",
  "Without free days",
  "save nothing here",
  "Reaching",
  "can't be spent",
  "It can take at most",
  "than the course gives",
  "no total yet",
  "days waiting",
  "is now missing",
  "no longer missing",
  "You now have a total",
  "now you have none",
  "waiting for a mark",
  "missing, so it scores",
  "open, due",
  "left out of your total",
]

test "the drawn terms reach everything that a note can say" with scenarios {
  set_time_limit(120s)
  var written = List<Text>()
  for seed in 0..30 {
    for uses_dates in [false, true] {
      with_files([], () => written.append(check_term(u64(seed), uses_dates)))
    }
  }

  expect phrases.filter(phrase => not written.any(note => note.contains(phrase))) == []
}

test "a student's notes are those that they'd get alone in the course" (seed: u64) with scenarios {
  with_files([], () => {
    var runs = Runs(seed, each(false, true))
    student = if runs.rng.below(2) == 0 { "ann" } else { "bob" }
    while runs.next() is some((term, earlier)) {
      alone = Term { ..term, enrolled: term.enrolled.filter(id => id == student) }
      expect update("cs", term, earlier).get(student)
        == update("alone", alone, earlier).get(student)
      expect run_command("show cs {student}") == run_command("show alone {student}")
    }
  })
}

test "a section's extension is scored and worded like a student's own" (seed: u64) with scenarios {
  set_time_limit(120s)
  with_files([], () => {
    var runs = Runs(seed, each(false, true))
    while runs.next() is some((term, earlier)) {
      sectioned = Term { ..term, uses_sections: true }
      own = run_update("own", term, earlier, term.rows_since(earlier))
      expect run_update("by", sectioned, earlier, sectioned.rows_since(earlier)) == own
      expect notes_of("by", own) == notes_of("own", own)
      expect run_command("grades by") == run_command("grades own")
      for student in term.enrolled {
        expect run_command("show by {student}") == run_command("show own {student}")
      }
    }
  })
}

test "the rows of a student who has left only add a line to the report" (seed: u64) with scenarios {
  with_files([], () => {
    var runs = Runs(seed, each(false, true)), with_records = Set<Text>()
    while runs.next() is some((term, earlier)) {
      var rows = term.rows_since(earlier)
      cut = run_update("cut", term, earlier, rows)

      var expected = copy cut.stdout
      for student in with_records {
        if term.enrolled.has(student) or runs.rng.below(4) == 0 { continue }
        terms.add_stray_rows(edit rows, student, edit runs.rng)
        left_out = "Left out {student}, who has records but isn't in course.json.\n"
        expect expected.contains(left_out)
        expected = expected.replace(left_out, "{left_out}Skipped {student}'s rows.\n")
      }

      whole = run_update("whole", term, earlier, rows)
      expect whole == CommandResult { stdout: expected }
      expect notes_of("whole", whole) == notes_of("cut", cut)
      expect read_file("whole/gradebook.json") == read_file("cut/gradebook.json")
      with_records.extend(term.enrolled.filter(id => "{rows.0}{rows.1}".contains("\n{id},")))
    }
  })
}

// The first student's row of `grades`, by column.
fn first_grades(folder: Str) -> Map<Text, Text> {
  printed = run_command("grades {folder}").stdout
  (header, cells) = (printed.lines()[0].split(',').list(), printed.lines()[1].split(',').list())
  Map.of_pairs(List.filled_by(header.size, at => ("{header[at]}", "{cells[at]}")))
}

// Having no total is no better than one of 0.
fn first_total() -> F64 {
  total = first_grades("cs")["total"]
  if total == "" { 0.0 } else { total.to_float() else panic("that's the total") }
}

fn days_left() -> Int {
  first_grades("cs")["days left"].to_int() else panic("that's a number")
}

type GoodNews = longer_extension | full_extension | better_marks | another_attempt

fn GoodNews.apply(self, edit record: Record, due: Int, as_of: Int?) {
  // Once there's a date, a first mark may be bad news.
  may_mark = as_of is none or record.tries.any((_, one) => one.mark is not none)
  match self {
    :longer_extension => record.extension = max(due, record.extension else 0) + 1
    :full_extension => record.extension = 40
    :better_marks => for _, edit one in record.tries {
      if may_mark { one.mark = min((one.mark else 0) + 1000, 10_000) }
    }
    :another_attempt => record.tries[9] = Try { time: 10, mark: if may_mark { 9000 } else { none } }
  }
}

// This checks rule 5 of NOTES.md without the model, which could share a mistake in the rules.
test "good news never costs a student anything" (seed: u64, news: GoodNews) with scenarios {
  with_files([], () => {
    var runs = Runs(seed, each(false, true))

    // Little is open or missing by the end of a whole term.
    if runs.term.uses_dates { runs.left = 1 + runs.rng.below(runs_per_term) }
    while runs.next() is some((term, earlier)) { _ = update("cs", term, earlier) }

    var term = take runs.term
    for task in copy term.rules.tasks {
      earlier = copy term
      total_before = first_total()
      edit records = term.records.get_or_insert(earlier.enrolled[0], Map())
      news.apply(edit records.get_or_insert(task.name, Record {}), task.due, earlier.rules.as_of)
      _ = update("cs", term, earlier)

      expect first_total() >= total_before
      if news is :full_extension { expect first_grades("cs")["{task.name} days"] == "0" }
    }
  })
}

// This checks rule 6 of NOTES.md without the model, by comparing the program with itself.
test "a total is that of a course with no date, and no open or waiting work" (seed: u64)
    with scenarios {
  with_files([], () => {
    var runs = Runs(seed, uses_dates: true)
    while runs.next() is some((term, earlier)) {
      _ = update("cs", term, earlier)
      if term.rules.as_of is none { continue }

      (student, grades) = (term.enrolled[0], first_grades("cs"))
      shown = run_command("show cs {student}").stdout
      tasks = term.rules.tasks.filter(task => {
        not shown.contains("{task.name}: open") and not shown.contains("{task.name}: waiting")
      })

      expect grades["dropped"] == "" or tasks.any(task => task.name == grades["dropped"])
      if tasks.all(task => task.weight == 0) {
        expect grades["total"] == ""
        continue
      }

      var cut = Term { rules: Rules { ..term.rules, tasks, as_of: none }, enrolled: [student] }
      start = copy cut
      cut.records[student] = term.records_of(student)
      cut.records[student].retain((name, _) => tasks.any(task => task.name == name))

      // A new course would refuse an extension that the due date has since overtaken.
      for task in tasks {
        edit record = cut.records[student].get(task.name) else continue
        if record.extension is some(until) and until < task.due { record.extension = none }
      }

      _ = update("cut{runs.left}", cut, start)
      expect first_grades("cut{runs.left}")["total"] == grades["total"]
    }
  })
}

// Marks change no lateness and no limit, so a day only leaves to be spent elsewhere. Checking that
// needs no model.
test "marks alone never hand a day back" (seed: u64) with scenarios {
  with_files([], () => {
    var runs = Runs(seed, each(false, true))
    while runs.next() is some((term, earlier)) {
      _ = update("cs", term, earlier)

      left_before = days_left()
      runs.term.mark_again(edit runs.rng)
      _ = update("cs", runs.term, earlier: term)
      expect days_left() <= left_before
    }
  })
}
