// Runs the real main beside another run, and through crashes, power cuts and a failing disk.
import server/scenarios {
  check_all_or_nothing, check_concurrent, read_file, run_command, write_file,
}
import ./scenes { first_update, sample_marks, with_sample }

table Concurrent | arguments: Str {
  extend         | "update c -e e.csv"
  date           | "update c --as-of 2027-03-01T00:00"
  regrade        | "update c -m regrade.csv"
  grades         | "grades c"
}

test "two commands at once act as if one ran after the other" with scenarios {
  with_sample(() => {
    _ = run_command(first_update)
    write_file("regrade.csv", sample_marks.replace("80", "85"))
    check_concurrent(each(Concurrent.all).arguments, each(Concurrent.all).arguments)
  })
}

// The notes aren't among what `grades` shows, so they're compared once the work has been finished.
test "a crash or a failing disk loses no record and no note" with scenarios {
  set_time_limit(120s)
  with_sample(() => {
    command = if each(true, false) {
      first_update
    } else {
      _ = run_command(first_update)
      each("update c -e e.csv", "update c -e e.csv --as-of 2027-03-01T00:00")
    }

    check_all_or_nothing(command, reads: ["grades c"])
  })
}

test "notes that couldn't be written are written by the next run, beside its own" with scenarios {
  with_sample(() => {
    scenarios.main_host().edit_disk(disk => disk.denied = ["c/notes/001/bob.txt"])
    blocked = run_command(first_update)
    expect blocked.exit_code == 3 and blocked.stderr.contains("Run update again")

    scenarios.main_host().edit_disk(disk => disk.denied = [])
    expect run_command("update c -e e.csv").stdout
      .ends_with("Wrote 3 notes:\n  notes/001/ann.txt\n  notes/001/bob.txt\n  notes/002/ann.txt\n")
    expect read_file("c/notes/001/bob.txt")?.contains("hw1: 63%") == true
  })
}

test "a correction that was saved by a run that couldn't finish is still reported" with scenarios {
  with_sample(() => {
    _ = run_command(first_update)
    write_file("m.csv", sample_marks.replace("63", "6.3"))
    scenarios.main_host().edit_disk(disk => disk.denied = ["c/notes/002/bob.txt"])
    expect run_command(first_update).exit_code == 3

    scenarios.main_host().edit_disk(disk => disk.denied = [])
    expect run_command(first_update).stdout.lines() == [
      "Read 0 new records.",
      "Corrected the mark for bob's attempt 1 at hw1, from 63.00 to 6.30.",
      "Wrote 1 note:",
      "  notes/002/bob.txt",
    ]

    expect run_command(first_update).stdout == "Read 0 new records.\nNobody's standing changed.\n"
  })
}

test "whatever stops a run, it or the next one reports its corrections and notes" with scenarios {
  with_sample(() => {
    _ = run_command(first_update)
    write_file("m.csv", sample_marks.replace("63", "6.3"))

    var printed = ""
    simulate(() => printed.add(run_command(first_update).stdout))
    finished = run_command(first_update)
    expect finished.exit_code == 0

    printed.add(finished.stdout)
    expect printed.contains("from 63.00 to 6.30") and printed.contains("notes/002/bob.txt")
  })
}
