// These tests run the real main on a simulated machine.
import server/scenarios {
  CommandResult, check_all_or_nothing, check_concurrent, read_file, run_command, write_file,
}
import ./samples { course_json }
import ./scenes { refusal, with_files }

const submissions = """
  student,assignment,attempt,submitted
  ann,hw1,1,2027-01-19 10:00
  bob,hw1,1,2027-01-15 10:00
  """

const marks = "student,assignment,attempt,percent\nann,hw1,1,80\nbob,hw1,1,63\n"
const extensions = "student,assignment,until\nann,hw1,2027-01-18 23:59\n"
const first_update = "update c -s s.csv -m m.csv"

fn with_sample(scene: fn()) {
  with_files(
    [
      ("c/course.json", course_json),
      ("s.csv", submissions),
      ("m.csv", marks),
      ("e.csv", extensions),
    ],
    scene,
  )
}

test "each run writes notes only for those whose standing changed" with scenarios {
  with_sample(() => {
    expect run_command(first_update) == CommandResult {
      stdout: "Read 4 new records.\nWrote 2 notes:\n  notes/001/ann.txt\n  notes/001/bob.txt\n",
    }

    expect run_command(first_update).stdout == "Read 0 new records.\nNobody's standing changed.\n"
    expect run_command("update c --extensions e.csv").stdout
      == "Read 1 new record.\nWrote 1 note:\n  notes/002/ann.txt\n"
    expect read_file("c/notes/001/ann.txt")?.contains("spent 4 of your 5 free days") == true
    expect read_file("c/notes/002/ann.txt")?.contains("spent 1 of your 5 free days") == true
    expect read_file("c/notes/002/bob.txt") is none
  })
}

const february = "--as-of 2027-02-10T23:59"

fn first_line(command: Str) -> Text { run_command(command).stdout.cut('\n').0 }

test "a date begins each report until another is given, which may be earlier" with scenarios {
  with_sample(() => {
    expect first_line(first_update) == "Read 4 new records."
    expect first_line(`update c --as-of "2027-02-10 23:59"`) == "As of 2027-02-10 23:59."
    expect first_line("update c -e e.csv") == "As of 2027-02-10 23:59."
    expect first_line(`update --as-of "2027-01-02 08:00:30" c`) == "As of 2027-01-02 08:00."
    expect first_line("update c") == "As of 2027-01-02 08:00."
  })
}

test "a date that isn't written like a due time is a wrong option" with scenarios {
  with_sample(() => {
    date = each("2027-03-05", "2027-02-30 10:00", "2027-03-05T10:00Z", "soon", "")
    ran = run_command("{first_update} --as-of \"{date}\"")
    expect ran.exit_code == 2 and ran.stdout == "" and ran.stderr.contains("--as-of")
    expect read_file("c/gradebook.json") is none
  })
}

test "a run that's refused doesn't save its date" with scenarios {
  with_sample(() => {
    _ = run_command("{first_update} {february}")
    write_file("m.csv", marks + "cy,hw1,1,50\n")
    expect run_command("{first_update} --as-of 2027-05-01T00:00").exit_code == 1
    expect first_line("update c") == "As of 2027-02-10 23:59."
  })
}

test "a correction is reported" with scenarios {
  with_sample(() => {
    _ = run_command(first_update)
    write_file("m.csv", marks.replace("63", "64"))
    expect run_command(first_update).stdout
      .contains("Corrected the mark for bob's attempt 1 at hw1, from 63.00 to 64.00.\n")
  })
}

test "one bad row keeps the whole run from being saved" with scenarios {
  with_sample(() => {
    write_file("m.csv", marks + "cy,hw1,1,50\n")
    expect run_command(first_update) == refusal(`m.csv: line 4: the course has no student "cy"`)
    expect read_file("c/gradebook.json") is none and read_file("c/notes/001/ann.txt") is none
  })
}

test "a wrong row is listed once, though two options name its file" with scenarios {
  with_sample(() => {
    (row, problem) = each(
      ("zed,hw1,1,2027-01-19 10:00,80", `the course has no student "zed"`),
      ("ann,hw1,1,soon,80", "submitted: "),
    )

    write_file("work.csv", "student,assignment,attempt,submitted,percent\n{row}\n")
    ran = run_command("update c -s work.csv -m {each("work.csv", "./work.csv")}")
    expect ran.exit_code == 1 and ran.stderr.starts_with("latedays: work.csv: line 2: {problem}")
    expect ran.stderr.lines()[1..] == ["latedays: nothing was changed"]
  })
}

test "a gradebook from before there were dates opens, and can be given one" with scenarios {
  with_sample(() => {
    write_file(
      "c/gradebook.json",
      `{"students":{"ann":{"entries":{"hw1":{"submissions":[[1,{"handed_in":"2027-01-19 10:00","mark":80.00}]]}},"standing":{"places":{"hw1":{"days":4,"score":80000000}},"days_left":1,"total":16.00}}},"last_batch":1,"outbox":[],"unreported":[]}`,
    )
    expect run_command("update c").stdout == "Read 0 new records.\nNobody's standing changed.\n"

    _ = run_command("update c {february}")
    expect read_file("c/notes/002/ann.txt")?.contains("Your total went from 16% to 80%.") == true
  })
}

test "a damaged gradebook is left as it is" with scenarios {
  with_sample(() => {
    write_file("c/gradebook.json", `{"students":`)
    ran = run_command(first_update)
    expect ran.exit_code == 1 and ran.stderr.contains("gradebook.json is damaged")
    expect read_file("c/gradebook.json") == `{"students":`
  })
}

test "a mistake in course.json leaves the gradebook as it is" with scenarios {
  with_sample(() => {
    _ = run_command(first_update)
    saved = read_file("c/gradebook.json")
    write_file("c/course.json", course_json.replace("hw3", "hw1"))
    expect run_command("update c -e e.csv")
      == refusal(`course.json: the assignment "hw1" is listed twice`)
    expect saved is not none and read_file("c/gradebook.json") == saved
  })
}

fn newer_notes(name: Str) -> CommandResult {
  refusal(
    "notes/{name} is newer than the gradebook. Restore gradebook.json, or move the newer notes away"
  )
}

test "an older gradebook doesn't overwrite newer notes" with scenarios {
  with_sample(() => {
    _ = run_command(first_update)
    write_file("c/gradebook.json", `{}`)
    expect run_command(first_update) == newer_notes("001")
  })
}

const every_command: [Str] = ["grades c", "show c ann", "update c"]

test "every command notices that the gradebook is lost" with scenarios {
  with_sample(() => {
    write_file("c/notes/001/ann.txt", "CS 101: late days for ann\n")
    expect run_command(each(every_command)) == newer_notes("001")
    expect read_file("c/gradebook.json") is none
  })
}

test "every command notices an older copy of the gradebook" with scenarios {
  with_sample(() => {
    _ = run_command(first_update)
    older = read_file("c/gradebook.json") else panic("it was saved")
    _ = run_command("update c -e e.csv")
    write_file("c/gradebook.json", older)
    expect run_command(each(every_command)) == newer_notes("002")
    expect read_file("c/gradebook.json") == older
  })
}

test "a file where the next folder of notes would go stops just that update" with scenarios {
  with_sample(() => {
    write_file("c/notes/001", "")
    expect run_command(each(every_command)).exit_code == 0
    expect run_command(first_update) == newer_notes("001")
  })
}

test "an update that's running or was cut short doesn't make the gradebook look old"
    with scenarios {
  set_time_limit(120s)
  with_sample(() => {
    command = each(every_command)
    if each(true, false) {
      check_concurrent(command, first_update)
    } else {
      simulate(() => { _ = run_command(first_update) })
      expect run_command(command).exit_code == 0
    }
  })
}

// What's in notes/. Only a folder that's named as a run would name it has a number.
table Found    | path: Str          | number: Int? {
  first        | "001/ann.txt"      | 1
  second       | "002/readme"       | 2
  fourth       | "004/ann.txt"      | 4
  three_digits | "999/bob.txt"      | 999
  four_digits  | "1000/bob.txt"     | 1000
  sent         | "sent/005/ann.txt" | none
  renamed      | "005-old/ann.txt"  | none
  unpadded     | "5/ann.txt"        | none
  overpadded   | "0005/ann.txt"     | none
  signed       | "+05/ann.txt"      | none
  file         | "1001"             | none
}

// A command, and what else may be wrong. DIR stands for the course's folder.
table Attempt  | command: Str                   | is_course_wrong: Bool {
  grades       | "grades DIR"                   | false
  show         | "show DIR ann"                 | false
  update       | "update DIR"                   | false
  new_rows     | "update DIR -s s.csv"          | false
  wrong_rows   | "update DIR -m m.csv -e m.csv" | false
  missing_file | "update DIR -m x.csv"          | false
  no_student   | "show DIR cy"                  | false
  wrong_course | "grades DIR"                   | true
}

type LastBatch = Int where it is 0..=4 | 998..=1000

test "a command is refused if a folder of notes is later than the gradebook, and only then" (
  found: Set<Found>,
  last: LastBatch,
  attempt: Attempt,
) with scenarios {
  with_sample(() => {
    saved = "\{\"last_batch\":{last}}"
    for name in ["c", "bare"] {
      write_file("{name}/course.json", if attempt.is_course_wrong { "[]" } else { course_json })
      write_file("{name}/gradebook.json", saved)
    }

    for one in found { write_file("c/notes/{one.path}", "") }
    ran = run_command(attempt.command.replace("DIR", "c"))
    if found.filter_map(one => one.number).filter(number => number > last).min() is some(lowest) {
      expect ran == newer_notes(lowest.zero_pad(3))
      expect read_file("c/gradebook.json") == saved
    } else {
      expect ran == run_command(attempt.command.replace("DIR", "bare"))
    }
  })
}

test "an assignment with records can't be renamed" with scenarios {
  with_sample(() => {
    _ = run_command(first_update)
    write_file("c/course.json", course_json.replace("hw1", "essay"))
    expect run_command("update c") == refusal(
      `course.json: "hw1" has records, so it has to stay. To cancel it, give it a weight of 0`
    )
  })
}

test "a student with records who has gone from the course is pointed out" with scenarios {
  with_sample(() => {
    _ = run_command(first_update)
    write_file("c/course.json", course_json.replace("bob", "rob"))
    expect run_command("update c").stdout.lines() == [
      "Read 0 new records.",
      "Left out bob, who has records but isn't in course.json.",
      "Nobody's standing changed.",
    ]
  })
}

test "a withdrawn extension doesn't come back when the due date is brought forward" with scenarios {
  with_sample(() => {
    _ = run_command("{first_update} -e e.csv")
    write_file("e.csv", extensions.replace("01-18", "01-15"))
    _ = run_command("update c -e e.csv")
    write_file("c/course.json", course_json.replace("2027-01-15", "2027-01-14"))
    _ = run_command("update c")

    shown = run_command("show c ann").stdout
    expect shown.contains("was 5 days late") and not shown.contains("extension")
  })
}

test "a missing file or a wrong option exits with 2" with scenarios {
  with_sample(() => {
    expect run_command("update c -m x.csv")
      == CommandResult { exit_code: 2, stderr: "latedays: \"x.csv\": no such file or folder\n" }
    expect run_command(each("update elsewhere", "update c --grades m.csv", "")).exit_code == 2
  })
}

test "show explains a student's days as their note did" with scenarios {
  with_sample(() => {
    _ = run_command(first_update)
    shown = run_command("show c ann").stdout
    note = read_file("c/notes/001/ann.txt") else panic("Ann has a note")
    expect shown.contains("hw1: 80%, with 4 free days")
    expect shown.lines().all(line => note.lines().has(line))
    expect run_command("show c cy") == refusal(`the course has no student "cy"`)
  })
}

test "grades lists every student" with scenarios {
  with_sample(() => {
    _ = run_command(first_update)
    expect run_command("grades c").stdout.lines() == [
      "student,total,days left,dropped,hw1 score,hw1 days,hw2 score,hw2 days,hw3 score,hw3 days,project score,project days",
      "ann,16.00,1,hw2,80.00,4,,0,,0,,0",
      "bob,12.60,5,hw2,63.00,0,,0,,0,,0",
    ]
  })
}

test "reports wait for an update after the course changes" with scenarios {
  with_sample(() => {
    _ = run_command(first_update)
    write_file("c/course.json", course_json.replace("60", "50"))
    report = each("show c ann", "grades c")
    expect run_command(report)
      == refusal("course.json has changed since the last update. Run update")
    _ = run_command("update c")
    expect run_command(report).exit_code == 0
  })
}

table Concurrent | arguments: Str {
  extend         | "update c -e e.csv"
  date           | "update c --as-of 2027-03-01T00:00"
  regrade        | "update c -m regrade.csv"
  grades         | "grades c"
}

test "two commands at once act as if one ran after the other" with scenarios {
  with_sample(() => {
    _ = run_command(first_update)
    write_file("regrade.csv", marks.replace("80", "85"))
    check_concurrent(each(Concurrent.all).arguments, each(Concurrent.all).arguments)
  })
}

// The notes aren't among what `grades` shows, so they're compared once the work has been finished.
test "a crash or a failing disk loses no record and no note" with scenarios {
  set_time_limit(120s)
  with_sample(() => {
    command = if each(true, false) {
      first_update
    } else {
      _ = run_command(first_update)
      each("update c -e e.csv", "update c -e e.csv --as-of 2027-03-01T00:00")
    }

    check_all_or_nothing(command, reads: ["grades c"])
  })
}

test "notes that couldn't be written are written by the next run, beside its own" with scenarios {
  with_sample(() => {
    scenarios.main_host().edit_disk(disk => disk.denied = ["c/notes/001/bob.txt"])
    blocked = run_command(first_update)
    expect blocked.exit_code == 3 and blocked.stderr.contains("Run update again")

    scenarios.main_host().edit_disk(disk => disk.denied = [])
    expect run_command("update c -e e.csv").stdout
      .ends_with("Wrote 3 notes:\n  notes/001/ann.txt\n  notes/001/bob.txt\n  notes/002/ann.txt\n")
    expect read_file("c/notes/001/bob.txt")?.contains("hw1: 63%") == true
  })
}

test "a correction that was saved by a run that couldn't finish is still reported" with scenarios {
  with_sample(() => {
    _ = run_command(first_update)
    write_file("m.csv", marks.replace("63", "6.3"))
    scenarios.main_host().edit_disk(disk => disk.denied = ["c/notes/002/bob.txt"])
    expect run_command(first_update).exit_code == 3

    scenarios.main_host().edit_disk(disk => disk.denied = [])
    expect run_command(first_update).stdout.lines() == [
      "Read 0 new records.",
      "Corrected the mark for bob's attempt 1 at hw1, from 63.00 to 6.30.",
      "Wrote 1 note:",
      "  notes/002/bob.txt",
    ]

    expect run_command(first_update).stdout == "Read 0 new records.\nNobody's standing changed.\n"
  })
}

test "whatever stops a run, it or the next one reports its corrections and notes" with scenarios {
  with_sample(() => {
    _ = run_command(first_update)
    write_file("m.csv", marks.replace("63", "6.3"))

    var printed = ""
    simulate(() => printed.add(run_command(first_update).stdout))
    finished = run_command(first_update)
    expect finished.exit_code == 0

    printed.add(finished.stdout)
    expect printed.contains("from 63.00 to 6.30") and printed.contains("notes/002/bob.txt")
  })
}
