// Deadlines and submissions on the nights that the clocks change.
import tzdata
import zone
import server/scenarios { CommandResult, run_command, write_file }
import ./course { Course }
import ./course_files { CourseFile, Listed }
import ./coursework
import ./gradebook { Gradebook, Student }
import ./records
import ./samples { given }
import ./scenes { read_note, with_course }

// In New York, 01:00 to 01:59 on November 7 begins at 05:00 UTC, and again at 06:00.
const class = CourseFile {
  free_days: 0,
  drop_lowest: false,
  students: ["ann", "bob", "cy", "dee"],
  assignments: [
    Listed { name: "quiz", due: "2027-11-06 01:30" },
    Listed { name: "hw1", due: "2027-11-07 01:30" },
  ],
}

const rows = """
  student,assignment,attempt,submitted,percent
  ann,quiz,1,2027-11-07T05:45:00Z,100
  ann,hw1,1,2027-11-07T05:45:00Z,100
  bob,quiz,1,2027-11-07T06:15:00Z,100
  bob,hw1,1,2027-11-07T06:15:00Z,100
  cy,quiz,1,2027-11-07T06:45:00Z,100
  cy,hw1,1,2027-11-07T06:45:00Z,100
  dee,quiz,1,2027-11-07 01:45,100
  dee,hw1,1,2027-11-07 01:45,100
  """

fn update(work: Str) -> CommandResult {
  write_file("rows.csv", work)
  run_command("update c -s rows.csv -m rows.csv")
}

test "a time that the clock shows twice means the later" with scenarios {
  with_course(class, () => {
    expect update(rows).stdout.lines() == [
      "Read 16 new records.",
      "Wrote 4 notes:",
      "  notes/001/ann.txt",
      "  notes/001/bob.txt",
      "  notes/001/cy.txt",
      "  notes/001/dee.txt",
    ]

    expect run_command("grades c").stdout.lines() == [
      "student,total,days left,dropped,quiz score,quiz days,hw1 score,hw1 days",
      "ann,95.00,0,,90.00,0,100.00,0",
      "bob,95.00,0,,90.00,0,100.00,0",
      "cy,82.50,0,,75.00,0,90.00,0",
      "dee,82.50,0,,75.00,0,90.00,0",
    ]
  })
}

test "a move from one 01:45 to the other is a correction" with scenarios {
  with_course(class, () => {
    _ = update(rows)
    write_file(
      "moved.csv",
      """
        student,assignment,attempt,submitted
        ann,hw1,1,2027-11-07 01:45
        cy,hw1,1,2027-11-07 01:45
        dee,hw1,1,2027-11-07T01:45-04:00
        """,
    )

    (first, second) = ("2027-11-07 01:45 (before the clocks went back)", "2027-11-07 01:45")
    expect run_command("update c -s moved.csv").stdout.lines() == [
      "Read 0 new records.",
      "Corrected the time of ann's attempt 1 at hw1, from {first} to {second}.",
      "Corrected the time of dee's attempt 1 at hw1, from {second} to {first}.",
      "Wrote 2 notes:",
      "  notes/002/ann.txt",
      "  notes/002/dee.txt",
    ]

    expect read_note("002/dee").contains("hw1 went from 90% to 100%")
  })
}

test "one run can't give both 01:45s for a submission" with scenarios {
  with_course(class, () => {
    ran = update("{rows}\nann,hw1,1,2027-11-07T06:45:00Z,100")
    expect ran.exit_code == 1 and ran.stderr.contains("attempt 1 at hw1 is given as both")
  })
}

const day = 24 * 60

// A zone's offset goes from `before` to `after` at the moment `at`. Here and below, offsets,
// moments and what the clock shows are all in minutes.
data Change { zone_name: Text, at: Int, before: Int, after: Int }

// One of each kind that any zone has from 2010 to 2030, by its offsets and its time of day. They
// include steps of half an hour, of three hours and of a whole day, and some that cross midnight.
fn every_kind_of_change() -> List<Change> {
  var kinds = Map<(Int, Int, Int), Change>()
  for zone_name in tzdata.names() {
    found = tzdata.load(zone_name) else panic("it's listed")
    var last = Moment.from_seconds(1_262_304_000)
    while found.next_change(last) is some(next) and next.seconds() < 1_893_456_000 {
      (before, after) = (found.offset_at(last).seconds / 60, found.offset_at(next).seconds / 60)
      at = next.seconds() / 60
      kinds[(before, after, at % day)] = Change { zone_name, at, before, after }
      last = next
    }
  }

  kinds.values()
}

fn Change.clock(self, moment: Int) -> Int {
  moment + if moment < @at { @before } else { @after }
}

// The last moment at which the clock shows this time or an earlier one.
fn Change.last_moment(self, shown: Int) -> Int {
  if shown - @after >= @at { shown - @after } else { min(shown - @before, @at - 1) }
}

fn Change.days_late(self, moment: Int, deadline: Int) -> Int {
  var days = 0
  while moment > @last_moment(deadline + days * day) { days += 1 }
  days
}

// In order, the moments at the ends and in the middle of the step, on each side of the change.
fn Change.moments(self) -> List<Int> {
  step = (@after - @before).abs()
  [-step - 1, -step, -step / 2, -1, 0, step / 2, step - 1, step].map(gap => @at + gap).sorted()
}

fn time_text(minutes: Int) -> Text { zone.format("%F %R", Moment.from_seconds(minutes * 60)) }

// Each moment with an offset, and then without one if that means the same.
fn Change.stamps(self) -> List<(Int, Text)> {
  var stamps = List<(Int, Text)>()
  for moment in @moments() {
    stamps.push((moment, "{time_text(moment)}Z"))
    if @last_moment(@clock(moment)) == moment { stamps.push((moment, time_text(@clock(moment)))) }
  }

  stamps
}

fn Change.course(self, due: Int) -> Course {
  var moved = CourseFile { ..class, time_zone: @zone_name }
  moved.assignments[0].due = time_text(due)
  Course.parse(moved.json())
}

// How late the program finds Ann's quiz, if she hands it in at each of the stamps.
fn Change.found_lateness(self, due: Int, until: Int) -> List<Int> {
  var submissions = "", marks = ""
  for at, (_, stamp) in @stamps() {
    submissions.add("ann,quiz,{at + 1},{stamp}\n")
    marks.add("ann,quiz,{at + 1},100\n")
  }

  course = @course(due)
  files = given(submissions, marks, "ann,quiz,{time_text(until)}")
  ann = records.read_into(Gradebook {}, course, files).book.student("ann")
  coursework.works(ann, Student {}, course, as_of: none)[0].attempts
    .map(attempt => attempt.days_late)
}

test "in any zone, earlier work is never more days late, and a deadline is its last moment" {
  set_time_limit(120s)
  (days_before, is_extended) = (each(0, 1), each(false, true))
  for change in every_kind_of_change() {
    for moment in change.moments() {
      deadline = moment + change.after - days_before * day  // The clock may never show it.
      due = if is_extended { deadline - 5 * day } else { deadline }
      found = change.found_lateness(due, until: deadline)
      expect found.is_sorted()
      expect found == change.stamps().map(((handed_in, _)) => change.days_late(handed_in, deadline))
    }
  }
}

test "in any zone, a new time is a correction exactly if it's another moment" {
  set_time_limit(120s)
  for change in every_kind_of_change() {
    course = change.course(due: change.at)
    for (saved_moment, saved) in change.stamps() {
      book = records.read_into(Gradebook {}, course, given("ann,quiz,1,{saved}")).book
      for (moment, stamp) in change.stamps() {
        corrections = records.read_into(book, course, given("ann,quiz,1,{stamp}")).corrections
        expect corrections.size == if moment == saved_moment { 0 } else { 1 }
      }
    }
  }
}
