# latedays

Keeps a course's free late days across the term. Each run reads new submissions, marks and
extensions into a saved gradebook, moves every student's days to where they save the most credit,
and writes a private note to each student whose standing changed.

## Try it

Build it with `stet build`, which writes tmp/main. Then, from the project's top:

    tmp/main update example -s example/march-submissions.csv -m example/march-marks.csv
    tmp/main update example -s example/may-submissions.csv -m example/may-marks.csv -e example/may-extensions.csv
    cat example/notes/002/ann.txt
    tmp/main show example bob
    tmp/main grades example

Ann's note says, among other things:

    What changed
      hw1 went from 80% to 40%.
      hw1 gave up 3 days, to save more elsewhere.
      project has been marked.
      project took 3 days.
      Your total went from 41.5% to 87.8%.
      With your days left as they were, your total would be 64%.

A course is a folder. You write its course.json, and `update` keeps gradebook.json and notes/ beside
that. Each run's notes go in a new numbered folder, one file for each student, for you to send. Only
you can read those files. `show` explains one student's days, and `grades` prints everyone's as CSV.

## course.json

Start from [example/course.json](example/course.json). After you edit it, run `update` again.

| Field | Meaning |
|-|-|
| `name`, `time_zone` | The course's title, and a zone such as `America/New_York` |
| `students` | Each student's id, such as a login or an e-mail address |
| `free_days` | Each student's allowance, from 0 to 366. It's 5 if left out |
| `penalties` | The percentage of a mark that's lost for 1 day late, 2 days, and so on. The last step covers anything later |
| `drop_lowest` | Whether one score is dropped. It's true if left out |
| `assignments` | Each has a `name`, a `due` time and a relative `weight` from 0 to 10,000. It may have a `cap` on free days, its own `penalties`, and `"can_drop": false` |

## Input files

They're CSV with a header line. Other columns are ignored, and each option can be repeated.

| Option | Columns |
|-|-|
| `-s`, `--submissions` | `student`, `assignment`, `attempt` (1, 2, …), `submitted` |
| `-m`, `--marks` | `student`, `assignment`, `attempt`, `percent` (0 to 100 before any penalty, or blank if not marked yet) |
| `-e`, `--extensions` | `student`, `assignment`, `until` (the student's new deadline) |

Times look like `2027-01-29 23:59`, in the course's zone. `submitted` may also have an offset, as in
`2027-01-30T04:58:00Z`. Any part of a day late counts as a day, and a student's best marked attempt
after its penalty is the one that counts.

Reading a row again changes nothing. A row that differs from the saved one replaces it, and is
reported as a correction. If any row is wrong, all such rows are listed and nothing is saved.

The exit code is 1 for input that was refused, 2 for a wrong option or a file that can't be read or
written, and 3 if the gradebook was saved but its notes weren't finished. The next `update` finishes
them.

## What's proved, and what's tested

Given a student's marks and days late, it's proved that a reallocation:

- spends no more than the allowance, or than any assignment's cap;
- gives the highest total that any placing of days within those limits could, with any drop that's
  allowed, and so never less than keeping the previous choice;
- leaves the days where they were on a tie, as long as they're within the limits and still have
  lateness to cover;
- only spends a day where some attempt is late by that day, and after an extension, only where the
  attempt that counts is.

It's also proved that no time before the due date or the end of an extension is counted as late,
that a note is composed for a student if and only if their saved standing changes, and that no note's
file is written before the gradebook has been saved. The proofs are about runs that finish.

The rest is only tested: reading the files, dates and time zones, passing every marked attempt and
the course's policy to the reallocation, turning its answer into a saved standing, moving as few days
as possible when some must move, a student's first note, getting each note into its file, what the
notes and reports say, and that a note tells nothing of other students. Simulations check that a
crash, a power cut, a failing disk or a second run at the same time loses no record and no note.

A class of 5,000 with 30 assignments takes about two seconds.

[NOTES.md](NOTES.md) has the decisions that the spec left open.
