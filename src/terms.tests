// Draws a term of the model's, a run at a time, and writes it as the files that the program reads.
import random { Rng }
import ./course_files { CourseFile, Listed }
import ./model { Record, Rules, Task, Try }

// Records are found by student, and then by task.
pub data Term {
  rules: Rules,
  enrolled: List<Text>,
  records: Map<Text, Map<Text, Record>> = Map(),
  uses_dates: Bool = false,     // Whether some runs give a date.
  uses_sections: Bool = false,  // Whether each student's extensions go to a section of just them.
}

// There are few values of each kind, so that ties are common.
const everyone: List<Text> = ["ann", "bob"]
const marks: List<Int> = [0, 5000, 8000, 8000, 8000, 8001, 10_000]
const step_lists: List<List<Int>> = [[10, 20, 30, 40], [10, 10, 50], [0, 75], [100]]

fn pick<T: Copy>(edit rng: Rng, choices: [T]) -> T { choices[rng.below(choices.size)] }

pub fn Term.start(edit rng: Rng, uses_dates: Bool) -> Term {
  tasks = ["essay", "lab", "quiz"].map(name => Task { name, due: 4, weight: 1 })
  var term = Term {
    rules: Rules { allowance: 3, penalties: step_lists[0], drops: true, tasks },
    enrolled: everyone,
    uses_dates,
  }

  for _ in 0..4 { term.edit_course(edit rng) }
  term
}

// What happens between one run and the next.
pub fn Term.advance(edit self, edit rng: Rng) {
  for _ in 0..rng.below(3) { @edit_course(edit rng) }
  if @uses_dates and rng.below(3) > 0 { @rules.as_of = rng.below(20) }
  earlier = copy self
  for _ in 0..rng.below(5) { @edit_record(edit rng, earlier) }
}

fn Term.edit_course(edit self, edit rng: Rng) {
  at = rng.below(@rules.tasks.size)
  match rng.below(12) {
    0 | 1 => @rules.allowance = rng.below(6)
    2 => @rules.tasks[at].cap = if rng.below(3) == 0 { none } else { rng.below(5) }
    3 => @rules.tasks[at].weight = rng.below(4)
    4 => @rules.tasks[at].due = rng.below(8)
    5 => @rules.tasks.swap(0, at)
    6 => @rules.penalties = pick(edit rng, step_lists)
    7 => @rules.tasks[at].penalties = step_lists.get(rng.below(6))
    8 => @rules.tasks[at].can_drop = not @rules.tasks[at].can_drop
    9 => @rules.drops = rng.below(3) > 0
    10 => if @rules.tasks.size == 3 {
      @rules.tasks.insert(at, Task { name: "exam", due: 5, weight: 2 })
    }
    else => @enrolled = if rng.below(3) == 0 {
      [pick(edit rng, everyone)]
    } else {
      everyone.reversed()
    }
  }

  if @rules.tasks.all(task => task.weight == 0) { @rules.tasks[at].weight = 1 }
}

// Adds a submission, a mark or an extension, corrects one, or withdraws an extension.
fn Term.edit_record(edit self, edit rng: Rng, earlier: Term) {
  task = pick(edit rng, @rules.tasks)
  student = pick(edit rng, @enrolled)
  edit record = @records.get_or_insert(student, Map()).get_or_insert(task.name, Record {})
  number = 1 + rng.below(4)
  saved = record.tries.get(number)
  (time, mark) = (2 + rng.below(13), pick(edit rng, marks))
  match rng.below(6) {
    0 => {
      until = task.due + rng.below(6)
      is_repeat = earlier.records_of(student).get(task.name)?.extension == until
      record.extension = if until == task.due and not is_repeat { none } else { until }
    }
    1 => record.tries[number] = Try { time, mark: saved?.mark }
    2 => record.tries[number] = Try { time: saved?.time else time, mark }
    else => record.tries[number] = Try { time, mark }
  }
}

// Gives a new mark to each of the first student's attempts.
pub fn Term.mark_again(edit self, edit rng: Rng) {
  for _, edit record in @records.get_or_insert(@enrolled[0], Map()) {
    for _, edit one in record.tries { one.mark = pick(edit rng, marks) }
  }
}

pub fn Term.records_of(self, student: Str) -> Map<Text, Record> { @records.get(student) else Map() }

pub fn time_text(time: Int) -> Text {
  "2027-01-{10 + time / 2} {if time % 2 == 0 { "11:59" } else { "23:59" }}"
}

pub fn decimal(hundredths: Int) -> Text { "{hundredths / 100}.{(hundredths % 100).zero_pad(2)}" }

pub fn Term.course_json(self) -> Text {
  just_one: Map<Text, List<Text>> = Map.of(@enrolled, id => ("just-{id}", [id]))
  CourseFile {
    time_zone: "UTC",
    free_days: @rules.allowance,
    penalties: @rules.penalties,
    drop_lowest: @rules.drops,
    students: @enrolled,
    sections: if @uses_sections { just_one } else { none },
    assignments: @rules.tasks.map(task => Listed {
      name: task.name,
      due: time_text(task.due),
      weight: task.weight,
      cap: task.cap,
      penalties: task.penalties,
      can_drop: task.can_drop,
    }),
  }.json()
}

// The option for a date that's new since `earlier`.
pub fn Term.date_since(self, earlier: Term) -> Text {
  date = @rules.as_of else return ""
  if earlier.rules.as_of == date { "" } else { " --as-of \"{time_text(date)}\"" }
}

// The rows that are new since `earlier`: the submissions with their marks, and the extensions.
pub fn Term.rows_since(self, earlier: Term) -> (Text, Text) {
  var tries = "student,assignment,attempt,submitted,percent\n"
  var extensions = "student,assignment,until\n"
  for student in @enrolled {
    for name, record in @records_of(student) {
      was = earlier.records_of(student).get(name) else Record {}
      for number, one in record.tries {
        if was.tries.get(number) == one { continue }
        percent = one.mark.map(mark => decimal(mark)) else ""
        tries.add("{student},{name},{number},{time_text(one.time)},{percent}\n")
      }

      if record.extension != was.extension {
        due = @rules.tasks.first_where(task => task.name == name)?.due else panic("tasks stay")
        until = record.extension else due
        cell = if @uses_sections { "section:just-{student}" } else { student }
        extensions.add("{cell},{name},{time_text(until)}\n")
      }
    }
  }

  (tries, extensions)
}

// Puts a few rows for the student among those of `rows_since`. Each cell can be read, but a row may
// be new, differ from a saved one or from another row, end before the due date or name no
// assignment.
pub fn add_stray_rows(edit rows: (Text, Text), student: Str, edit rng: Rng) {
  for _ in 0..1 + rng.below(4) {
    start = "{student},{pick(edit rng, ["essay", "lab", "quiz", "no such task"])}"
    time = time_text(rng.below(15))
    if rng.below(2) == 0 {
      percent = if rng.below(3) == 0 { "" } else { decimal(pick(edit rng, marks)) }
      insert_row(edit rows.0, "{start},{1 + rng.below(4)},{time},{percent}", edit rng)
    } else {
      insert_row(edit rows.1, "{start},{time}", edit rng)
    }
  }
}

fn insert_row(edit file: Text, row: Str, edit rng: Rng) {
  var lines: List<Text> = file.lines().map(line => "{line}\n")
  lines.insert(1 + rng.below(lines.size), "{row}\n")
  file = lines.join("")
}
