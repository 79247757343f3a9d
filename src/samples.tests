// A small course, and helpers for its rows and notes, that several modules' tests share.
import ./course { Course, Percent, Weight }
import ./gradebook { Gradebook }
import ./records { Sheets }
import ./scoring { Attempt, Work }
import ./sheets { Sheet }

// It's written out by hand, so that a test can edit its text, even into something invalid.
pub const course_json = """
  \{
    "name": "CS 101",
    "time_zone": "America/New_York",
    "penalties": [10, 25, 50, 100],
    "students": ["ann", "bob"],
    "assignments": [
      \{ "name": "hw1", "due": "2027-01-15 23:59", "weight": 20 },
      \{ "name": "hw2", "due": "2027-02-15 23:59", "weight": 20, "cap": 2 },
      \{ "name": "hw3", "due": "2027-03-15 23:59", "weight": 20 },
      \{ "name": "project", "due": "2027-04-15 17:00", "weight": 60, "can_drop": false }
    ]
  }
  """

pub fn sample_course() -> Course {
  Course.parse(course_json) catch _ { panic("the sample is valid") }
}

// The sample course's JSON, with these members in its `sections`.
pub fn json_with_sections(sections: Str) -> Text {
  course_json.replace(`"assignments"`, "\"sections\": \{{sections}}, \"assignments\"")
}

// Work with these marks and days late, under the sample course's penalties.
pub fn work(weight: Weight, attempts: [(Percent, Size)]) -> Work {
  Work {
    weight,
    cap: 366,
    penalties: [10, 25, 50, 100],
    can_drop: false,
    is_newly_extended: false,
    attempts: List.filled_by(attempts.size, at => {
      Attempt { number: at + 1, mark: attempts[at].0, days_late: attempts[at].1 }
    }),
  }
}

pub fn droppable(weight: Weight, attempts: [(Percent, Size)]) -> Work {
  Work { ..work(weight, attempts), can_drop: true }
}

pub const submissions_header = "student,assignment,attempt,submitted"
pub const marks_header = "student,assignment,attempt,percent"
pub const extensions_header = "student,assignment,until"

// For one file that has both submissions and marks.
pub const work_header = "student,assignment,attempt,submitted,percent"

fn sheet(name: Str, header: Str, rows: Str) -> List<Sheet> {
  [Sheet { name, text: "{header}\n{rows}" }]
}

pub fn given(submissions: Str = "", marks: Str = "", extensions: Str = "") -> Sheets {
  Sheets {
    submissions: sheet("s.csv", submissions_header, submissions),
    marks: sheet("m.csv", marks_header, marks),
    extensions: sheet("e.csv", extensions_header, extensions),
  }
}

// A gradebook with these rows in it, and no standings.
pub fn book_with(submissions: Str = "", marks: Str = "", extensions: Str = "") -> Gradebook {
  records.read_into(Gradebook {}, sample_course(), given(submissions, marks, extensions)).book
}

// Why the files are refused, or nothing if they aren't.
pub fn problems_with(book: Gradebook, course: Course, files: Sheets) -> List<Text> {
  _ = records.read_into(book, course, files) catch e { return e.problems }
  []
}

// The lines under a note's "What changed".
pub fn what_changed(note: Str) -> List<Text> {
  section = note.split_text("\n\n").get(2) else panic("a note has four sections")
  section.lines()[1..].map(line => "{line.trim()}")
}
