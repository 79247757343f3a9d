import ./samples { course_json, json_with_sections, sample_course }

// Why the sample is refused after this edit.
fn refusal(before: Str, after: Str) -> Text {
  _ = Course.parse(course_json.replace(before, after)) catch e { return e.reason }
  "accepted"
}

test "a course has five free days and drops a score unless it says otherwise" {
  course = sample_course()
  expect course.free_days == 5 and course.drop_lowest
  expect course.students.keys() == ["ann", "bob"]
  expect course.assignments.map(assignment => assignment.cap) == [none, 2, none, none]
  expect course.assignment("project")?.can_drop == false
  expect course.assignment("hw4") is none
}

test "a mistake in the course is named" {
  expect refusal("America/New_York", "Boston").starts_with(`there's no time zone "Boston"`)
  expect refusal(`"bob"`, `"Ann"`) == `the student "Ann" is listed twice`
  expect refusal(`"hw3"`, `"hw1"`) == `the assignment "hw1" is listed twice`
  expect refusal("10, 25", "25, 10").contains("can't fall from one day to the next")
  expect refusal("10, 25, 50, 100", "").contains("needs at least one step")
  expect refusal("50, 100", "50, 101").contains("penalties[3]")
  expect refusal(`"cap": 2`, each(`"cap": -1`, `"cap": 1.5`, `"cap": 367`)).contains("[1].cap")
  expect refusal(`"cap"`, `"caps"`).contains("caps")
  expect refusal("2027-01-15 23:59", "2027-01-15").contains("must be a date and a time")
  expect refusal(`"hw1"`, `"hw\n1"`).contains("control characters")
}

test "a student's id can't lead out of the notes folder" {
  id = each(`"../bob"`, `"a/b"`, `".."`, `""`, `"-rf"`)
  expect refusal(`"bob"`, id).contains("students[1]")
}

expect refusal(`"bob"`, `"bob.o+cs@uni.example"`) == "accepted"

test "a course needs some weight" {
  weightless = course_json.replace(`"weight": 20`, `"weight": 0`).replace("60", "0")
  expect Course.parse(weightless) fails InvalidCourse {
    reason: "at least one assignment needs a weight above 0",
  }
}

test "a section may be empty, and a student may be in several or in none" {
  expect sample_course().sections.is_empty()

  course = Course.parse(json_with_sections(`"tue": ["bob", "ann"], "Tue": ["ann"], "spare": []`))
  expect course.sections.keys() == ["tue", "Tue", "spare"]
  expect course.sections.values() == [["bob", "ann"], ["ann"], []]
}

fn section_refusal(sections: Str) -> Text {
  _ = Course.parse(json_with_sections(sections)) catch e { return e.reason }
  "accepted"
}

test "a section can't list someone twice, or someone who isn't a student" {
  expect section_refusal(`"tue": ["ann", "bob", "ann"]`) == `the section "tue" lists "ann" twice`

  id = each("zed", "Ann", "no id", "")
  expect section_refusal("\"tue\": [], \"thu\": [\"ann\", \"{id}\"]")
    == "the section \"thu\" lists \"{id}\", who isn't in students"
}

test "a section's name is written like an id, and is only given once" {
  name = each("", "tue lab", "-tue", "section:tue")
  expect section_refusal("\"{name}\": []").contains("must be up to 200 letters")
  expect section_refusal(`"tue": [], "tue": ["ann"]`).contains("appears twice")
}
