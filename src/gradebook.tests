import ./samples { book_with, course_json, sample_course }

fn at(text: Str) -> WallTime { WallTime.read(text) else panic("that's a time") }

test "a renamed assignment is noticed" {
  book = book_with("ann,hw2,1,2027-02-20 09:00")
  expect book.lost_assignment(sample_course()) is none
  expect book.lost_assignment(Course.parse(course_json.replace("hw2", "essay"))) == "hw2"
}

test "a gradebook reads back as it was saved" (book: Gradebook) {
  expect json.decode_saved<Gradebook>(json.encode(book)) == book
}

test "each kind of row is written and read as it was by earlier versions" {
  (source, is_granted, text) = each(
    (Source.own, true, `{"extension":"TIME"}`),
    (Source.own, false, `{"withdrawal":"TIME"}`),
    (Source.section("own"), true, `{"section_rows":{"own":{"until":"TIME","is_granted":true}}}`),
    (Source.section("tue"), false, `{"section_rows":{"tue":{"until":"TIME","is_granted":false}}}`),
  )

  saved = text.replace("TIME", "2027-02-20 12:00")
  row = SavedRow { until: at("2027-02-20 12:00"), is_granted }
  entry = Entry { extensions: Map.of_pairs([(source, row)]) }
  expect json.encode(entry) == saved
  expect json.decode<Entry>(saved) == entry
}
