// Gives the real main a gradebook that's damaged, lost or replaced by an older copy.
import server/scenarios { CommandResult, check_concurrent, read_file, run_command, write_file }
import ./samples { course_json }
import ./scenes { first_update, refusal, with_sample }

test "a damaged gradebook is left as it is" with scenarios {
  with_sample(() => {
    write_file("c/gradebook.json", `{"students":`)
    ran = run_command(first_update)
    expect ran.exit_code == 1 and ran.stderr.contains("gradebook.json is damaged")
    expect read_file("c/gradebook.json") == `{"students":`
  })
}

fn newer_notes(name: Str) -> CommandResult {
  refusal(
    "notes/{name} is newer than the gradebook. Restore gradebook.json, or move the newer notes away"
  )
}

test "an older gradebook doesn't overwrite newer notes" with scenarios {
  with_sample(() => {
    _ = run_command(first_update)
    write_file("c/gradebook.json", `{}`)
    expect run_command(first_update) == newer_notes("001")
  })
}

const every_command: [Str] = ["grades c", "show c ann", "update c"]

test "every command notices that the gradebook is lost" with scenarios {
  with_sample(() => {
    write_file("c/notes/001/ann.txt", "CS 101: late days for ann\n")
    expect run_command(each(every_command)) == newer_notes("001")
    expect read_file("c/gradebook.json") is none
  })
}

test "every command notices an older copy of the gradebook" with scenarios {
  with_sample(() => {
    _ = run_command(first_update)
    older = read_file("c/gradebook.json") else panic("it was saved")
    _ = run_command("update c -e e.csv")
    write_file("c/gradebook.json", older)
    expect run_command(each(every_command)) == newer_notes("002")
    expect read_file("c/gradebook.json") == older
  })
}

test "a file where the next folder of notes would go stops just that update" with scenarios {
  with_sample(() => {
    write_file("c/notes/001", "")
    expect run_command(each(every_command)).exit_code == 0
    expect run_command(first_update) == newer_notes("001")
  })
}

test "a file with another batch's name stops nothing" with scenarios {
  with_sample(() => {
    write_file("c/notes/{each("000", "002")}", "")
    expect run_command(first_update).exit_code == 0
  })
}

test "an update that's running or was cut short doesn't make the gradebook look old"
    with scenarios {
  set_time_limit(120s)
  with_sample(() => {
    command = each(every_command)
    if each(true, false) {
      check_concurrent(command, first_update)
    } else {
      simulate(() => { _ = run_command(first_update) })
      expect run_command(command).exit_code == 0
    }
  })
}

// What's in notes/. Only a folder that's named as a run would name it has a number.
table Found    | path: Str          | number: Int? {
  first        | "001/ann.txt"      | 1
  second       | "002/readme"       | 2
  fourth       | "004/ann.txt"      | 4
  three_digits | "999/bob.txt"      | 999
  four_digits  | "1000/bob.txt"     | 1000
  sent         | "sent/005/ann.txt" | none
  renamed      | "005-old/ann.txt"  | none
  unpadded     | "5/ann.txt"        | none
  overpadded   | "0005/ann.txt"     | none
  signed       | "+05/ann.txt"      | none
  file         | "1001"             | none
}

// A command, and what else may be wrong. DIR stands for the course's folder.
table Attempt  | command: Str                   | is_course_wrong: Bool {
  grades       | "grades DIR"                   | false
  show         | "show DIR ann"                 | false
  update       | "update DIR"                   | false
  new_rows     | "update DIR -s s.csv"          | false
  wrong_rows   | "update DIR -m m.csv -e m.csv" | false
  missing_file | "update DIR -m x.csv"          | false
  no_student   | "show DIR cy"                  | false
  wrong_course | "grades DIR"                   | true
}

type LastBatch = Int where it is 0..=4 | 998..=1000

test "a command is refused if a folder of notes is later than the gradebook, and only then" (
  found: Set<Found>,
  last: LastBatch,
  attempt: Attempt,
) with scenarios {
  with_sample(() => {
    saved = "\{\"last_batch\":{last}}"
    for name in ["c", "bare"] {
      write_file("{name}/course.json", if attempt.is_course_wrong { "[]" } else { course_json })
      write_file("{name}/gradebook.json", saved)
    }

    for one in found { write_file("c/notes/{one.path}", "") }
    ran = run_command(attempt.command.replace("DIR", "c"))
    if found.filter_map(one => one.number).filter(number => number > last).min() is some(lowest) {
      expect ran == newer_notes(lowest.zero_pad(3))
      expect read_file("c/gradebook.json") == saved
    } else {
      expect ran == run_command(attempt.command.replace("DIR", "bare"))
    }
  })
}
