// The professor's policy, as it's written in course.json.
import json { Json }
import tzdata
import zone
import ./times { WallTime }

pub type Hundredths = Decimal(2)

pub type Percent = Hundredths where 0 <= it <= 100

// Weights are relative, so they needn't add up to 100.
pub type Weight = Hundredths where 0 <= it <= 10_000

// A number of free days. No term is longer than a year.
pub type Days = Int where 0 <= it <= 366

// The share of a mark that's lost for one day late, for two, and so on. The last step also covers
// anything later.
pub type Penalties = List<Percent>
  where it.size > 0, "needs at least one step",
    every at in 1..it.size { it[at - 1] <= it[at] }, "can't fall from one day to the next"

// An id names the file that holds the student's note. A section's name is written the same way.
pub type StudentId = Text
  where is_student_id(it),
    "must be up to 200 letters, digits and . _ - + @, and start with a letter or a digit"

pub type Name = Text
  where is_name(it), "can't be blank, have spaces at its ends or hold control characters"

pub data Assignment {
  name: Name,
  due: WallTime,
  weight: Weight,
  cap: Days? = none,             // The most free days that one student may spend on it.
  penalties: Penalties? = none,  // These replace the course's.
  can_drop: Bool = true,
}

data Policy {
  name: Name,
  time_zone: Text,
  free_days: Days = 5,
  penalties: Penalties,
  drop_lowest: Bool = true,
  students: List<StudentId>,
  sections: Map<StudentId, List<Text>> = Map(),
  assignments: List<Assignment>,
}

Policy is Json

pub type Course {
  pub readonly name: Name,
  pub readonly zone: zone.Zone,
  pub readonly free_days: Days,
  pub readonly penalties: Penalties,
  pub readonly drop_lowest: Bool,
  pub readonly students: Set<Text>,
  pub readonly sections: Map<Text, List<Text>>,  // Each one's students, by its name.
  pub readonly assignments: List<Assignment>,
}
  // Records and days are saved by their assignment's name.
  claim every at in 0..@assignments.size {
    every earlier in 0..at { @assignments[earlier].name != @assignments[at].name }
  }

  // A section's row only reaches students who are in the course.
  claim every _, members in @sections {
    every id in members { @students.has(id) }
  }

pub data InvalidCourse { reason: Text }

fn is_student_id(id: Str) -> Bool {
  first = id.get(0) else return false
  id.size <= 200
    and (first.is_letter() or first.is_digit())
    and id.bytes.all(byte => byte.is_letter() or byte.is_digit() or "._-+@".bytes.has(byte))
}

fn is_name(name: Str) -> Bool {
  name.size > 0 and name == name.trim() and not name.bytes.any(byte => byte < ' ' or byte == 0x7f)
}

// Case is ignored, since on some disks "Ann" and "ann" would get the same note file.
fn first_repeat(names: [Text]) -> Text? {
  claim if result is none {
    every at in 0..names.size {
      every earlier in 0..at { names[earlier] != names[at] }
    }
  }

  var seen = Set<Text>()
  for name in names {
    if seen.has(name.lower_ascii()) { return name }
    seen.add(name.lower_ascii())
  }

  none
}

fn check_section(name: Str, members: [Text], students: Set<Text>) {
  if members.first_where(id => not students.has(id)) is some(id) {
    fail InvalidCourse { reason: "the section \"{name}\" lists \"{id}\", who isn't in students" }
  }

  if first_repeat(members) is some(id) {
    fail InvalidCourse { reason: "the section \"{name}\" lists \"{id}\" twice" }
  }
}

pub fn Course.parse(source: [u8]) -> Course {
  policy = json.decode_strict<Policy>(source) catch e { fail InvalidCourse { reason: "{e}" } }
  course_zone = tzdata.load(policy.time_zone) else fail InvalidCourse {
    reason: "there's no time zone \"{policy.time_zone}\". Use a name such as America/New_York",
  }

  students: List<Text> = policy.students.map(id => "{id}")
  if first_repeat(students) is some(id) {
    fail InvalidCourse { reason: "the student \"{id}\" is listed twice" }
  }

  class = Set.of(students)
  var sections = Map<Text, List<Text>>()
  for name, members in policy.sections {
    check_section(name, members, class)
    sections[name] = members
  }

  if first_repeat(policy.assignments.map(assignment => "{assignment.name}")) is some(name) {
    fail InvalidCourse { reason: "the assignment \"{name}\" is listed twice" }
  }

  if not policy.assignments.any(assignment => assignment.weight > 0) {
    fail InvalidCourse { reason: "at least one assignment needs a weight above 0" }
  }

  Course {
    name: policy.name,
    zone: course_zone,
    free_days: policy.free_days,
    penalties: policy.penalties,
    drop_lowest: policy.drop_lowest,
    students: class,
    sections,
    assignments: policy.assignments,
  }
}

pub fn Course.assignment(self, name: Str) -> read Assignment? {
  @assignments.first_where(assignment => assignment.name == name)
}

// The most free days that one student could spend on the assignment.
pub fn Course.most_days_on(self, assignment: Assignment) -> Days {
  min(assignment.cap else @free_days, @free_days)
}
