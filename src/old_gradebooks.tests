// Gives the real main gradebooks that earlier versions saved.
import server/scenarios { read_file, run_command, write_file }
import ./course_files { CourseFile, Listed }
import ./scenes { extend, printed, refusal, with_course, with_sample, write_course }

// The first version had no withdrawals, and saved one as an extension to the due date.
test "a gradebook from the first version opens, with its extensions" with scenarios {
  with_sample(() => {
    write_file(
      "c/gradebook.json",
      `{"students":{"ann":{"entries":{"hw1":{"submissions":[[1,{"handed_in":"2027-01-19 10:00","mark":80.00}]],"extension":"2027-01-18 23:59"},"hw2":{"submissions":[],"extension":"2027-02-15 23:59"}},"standing":{"places":{"hw1":{"days":1,"score":80000000}},"days_left":4,"total":16.00}}},"last_batch":1,"outbox":[]}`,
    )

    expect extend(["ann,hw1,2027-01-18 23:59", "ann,hw2,2027-02-15 23:59"])
      == printed(["Read 0 new records.", "Nobody's standing changed."])
  })
}

test "a gradebook from before there were dates opens, and can be given one" with scenarios {
  with_sample(() => {
    write_file(
      "c/gradebook.json",
      `{"students":{"ann":{"entries":{"hw1":{"submissions":[[1,{"handed_in":"2027-01-19 10:00","mark":80.00}]]}},"standing":{"places":{"hw1":{"days":4,"score":80000000}},"days_left":1,"total":16.00}}},"last_batch":1,"outbox":[],"unreported":[]}`,
    )
    expect run_command("update c").stdout == "Read 0 new records.\nNobody's standing changed.\n"

    _ = run_command("update c --as-of 2027-02-10T23:59")
    expect read_file("c/notes/002/ann.txt")?.contains("Your total went from 16% to 80%.") == true
  })
}

const lab_class = CourseFile {
  name: "CS 106",
  free_days: 3,
  drop_lowest: false,
  students: ["ann", "bob", "cy"],
  sections: Map.of_pairs([("Tue", ["ann", "bob"])]),
  assignments: [Listed { name: "lab1", due: "2027-02-02 17:00" }],
}

// Ann has an extension of her own, and Bob's was withdrawn. Both have one from a section named tue.
const lab_gradebook = `{"students":{"ann":{"entries":{"lab1":{"submissions":[[1,{"handed_in":"2027-02-06 12:00","mark":80.00}]],"extension":"2027-02-05 17:00","section_rows":{"tue":{"until":"2027-02-04 17:00","is_granted":true}}}},"standing":{"places":{"lab1":{"days":1,"score":80000000}},"days_left":2,"total":80.00,"has_total":true,"missing":[]}},"bob":{"entries":{"lab1":{"submissions":[[1,{"handed_in":"2027-02-06 17:00Z","mark":90.00}]],"withdrawal":"2027-02-02 17:00","section_rows":{"tue":{"until":"2027-02-04 17:00","is_granted":true}}}},"standing":{"places":{"lab1":{"days":2,"score":90000000}},"days_left":1,"total":90.00,"has_total":true,"missing":[]}},"cy":{"entries":{},"standing":{"places":{},"days_left":3,"total":0.00,"has_total":true,"missing":["lab1"]}}},"last_batch":1,"outbox":[],"unreported":[],"as_of":"2027-02-07 09:00"}`

test "saved extensions, withdrawals and sections' rows keep their meaning" with scenarios {
  with_course(lab_class, () => {
    write_file("c/gradebook.json", lab_gradebook)
    expect extend([
      "ann,lab1,2027-02-05 17:00",
      "bob,lab1,2027-02-02 17:00",
      "section:Tue,lab1,2027-02-02 17:00",
    ])
      == printed([
        "As of 2027-02-07 09:00.",
        "Read 2 new records.",
        "ann still has an extension for lab1 to 2027-02-05 17:00.",
        "bob still has an extension for lab1 to 2027-02-04 17:00.",
        "Nobody's standing changed.",
      ])

    expect run_command("show c bob") == printed([
      "CS 106: late days for bob",
      "",
      "You have spent 2 of your 3 free days, and have 1 left.",
      "As of 2027-02-07 09:00, your total is 90%.",
      "So far, 100% of the course is counted.",
      "",
      "Where your days are, and why",
      "  lab1: 90%, with 2 free days",
      "    Your extension to 2027-02-04 17:00 uses no free days.",
      "    Attempt 1 was marked 90%, and was 2 days late, all covered.",
      "    Without free days it would score 67.5%.",
    ])

    // Cy has no such row saved, so it's too early for the new due date.
    write_course(CourseFile {
      ..lab_class,
      sections: Map.of_pairs([("tue", ["ann", "bob", "cy"])]),
      assignments: [Listed { name: "lab1", due: "2027-02-06 17:00" }],
    })

    expect extend(["section:tue,lab1,2027-02-04 17:00"])
      == refusal("e.csv: line 2: 2027-02-04 17:00 is before lab1 is due, at 2027-02-06 17:00")
  })
}

test "a run that changes nothing saves the gradebook exactly as it was" with scenarios {
  with_course(lab_class, () => {
    write_file("c/gradebook.json", lab_gradebook)
    expect run_command("update c").exit_code == 0
    expect read_file("c/gradebook.json") == lab_gradebook
  })
}
