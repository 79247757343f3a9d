// Writes a course.json for a test. It's independent of the types that the program reads one into.
import json { Json }

// Here and below, a field that's none is left out, so the program's own default applies.
pub data Listed {
  name: Text,
  due: Text,
  weight: Int = 1,
  cap: Int? = none,
  penalties: List<Int>? = none,
  can_drop: Bool? = none,
}

pub data CourseFile {
  name: Text = "CS 101",
  time_zone: Text = "America/New_York",
  free_days: Int,
  penalties: List<Int> = [10, 25, 50, 100],
  drop_lowest: Bool? = none,
  students: List<Text>,
  sections: Map<Text, List<Text>>? = none,
  assignments: List<Listed>,
}

pub CourseFile is Json

pub fn CourseFile.json(self) -> Text { json.encode(self) }
