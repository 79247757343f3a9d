import ./samples { book_with, course_json, sample_course }

fn at(text: Str) -> WallTime { WallTime.read(text) else panic("that's a time") }

test "a renamed assignment is noticed" {
  book = book_with("ann,hw2,1,2027-02-20 09:00")
  expect book.lost_assignment(sample_course()) is none
  expect book.lost_assignment(Course.parse(course_json.replace("hw2", "essay"))) == "hw2"
}

test "a gradebook reads back as it was saved" (book: Gradebook) {
  expect json.decode_saved<Gradebook>(json.encode(book)) == book
}

test "an entry with no section's row saves nothing about sections" {
  expect json.encode(Entry { extension: at("2027-02-20 12:00") })
    == `{"extension":"2027-02-20 12:00"}`
}
