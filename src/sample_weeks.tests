// Three weeks of one small class, which input_files.tests and leavers.tests share. Each week begins
// by running those before it.
import server/scenarios { CommandResult, run_command }
import ./course_files { CourseFile, Listed }
import ./samples { extensions_header, marks_header, submissions_header, work_header }
import ./scenes { write_course, write_rows }

pub const everyone: List<Text> = ["ann", "bob", "cy", "dee", "eve"]

pub fn enroll(take students: List<Text>) {
  course = CourseFile {
    free_days: 2,
    drop_lowest: false,
    students,
    assignments: [
      Listed { name: "hw1", due: "2027-02-01 23:59" },
      Listed { name: "hw2", due: "2027-02-15 23:59" },
    ],
  }

  write_course(course)
}

// There are two files of each kind.
pub fn first_week() -> CommandResult {
  enroll(everyone)
  write_rows("s1.csv", submissions_header, [
    "ann,hw1,1,2027-02-01 20:00",
    "bob,hw1,1,2027-02-03 10:00",
    "cy,hw1,1,2027-02-04 10:00",
    "dee,hw1,1,2027-02-01 09:00",
    "eve,hw1,1,2027-02-02 09:00",
  ])
  write_rows("s2.csv", submissions_header, [
    "ann,hw2,1,2027-02-16 10:00",
    "bob,hw2,1,2027-02-17 10:00",
  ])
  write_rows("m1.csv", marks_header, [
    "ann,hw1,1,90", "bob,hw1,1,80", "cy,hw1,1,70", "dee,hw1,1,60", "eve,hw1,1,100",
  ])
  write_rows("m2.csv", marks_header, ["ann,hw2,1,80", "bob,hw2,1,100"])
  write_rows("e1.csv", extensions_header, ["cy,hw1,2027-02-03 23:59"])
  write_rows("e2.csv", extensions_header, ["bob,hw2,2027-02-17 23:59"])
  run_command("update c -s s1.csv -s s2.csv -m m1.csv -m m2.csv -e e1.csv -e e2.csv")
}

// Every row is a correction.
pub fn second_week() -> CommandResult {
  _ = first_week()
  write_rows("s3.csv", submissions_header, ["ann,hw2,1,2027-02-15 22:00"])
  write_rows("m3.csv", marks_header, ["bob,hw1,1,85", "dee,hw1,1,65"])
  write_rows("e3.csv", extensions_header, ["cy,hw1,2027-02-04 23:59"])
  run_command("update c -s s3.csv -m m3.csv -e e3.csv")
}

// Dee and Eve have left. The whole term's export has new and differing rows for Dee.
pub fn third_week() -> CommandResult {
  _ = second_week()
  enroll(["ann", "bob", "cy"])
  write_rows("term.csv", work_header, [
    "ann,hw1,1,2027-02-01 20:00,90",
    "bob,hw1,1,2027-02-03 10:00,85",
    "cy,hw1,1,2027-02-04 10:00,70",
    "dee,hw1,1,2027-02-01 09:00,99",
    "ann,hw2,1,2027-02-15 22:00,80",
    "bob,hw2,1,2027-02-17 10:00,100",
    "dee,hw2,1,2027-02-15 12:00,75",
    "cy,hw2,1,2027-02-15 12:00,90",
  ])
  write_rows("e4.csv", extensions_header, ["dee,hw2,2027-02-20 23:59"])
  run_command("update c -s term.csv -m term.csv -e e4.csv")
}
