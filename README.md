# latedays

Keeps a course's free late days across the term. Each run reads new submissions, marks and
extensions into a saved gradebook, moves every student's days to where they save the most credit,
and writes a private note to each student whose standing changed.

## Try it

Build it with `stet build`, which writes tmp/main. Then, from the project's top:

    tmp/main update example --as-of "2027-03-14 09:00" -s example/march-submissions.csv -m example/march-marks.csv
    tmp/main update example --as-of "2027-05-10 09:00" -s example/may-submissions.csv -m example/may-marks.csv -e example/may-extensions.csv
    cat example/notes/002/ann.txt
    tmp/main show example bob
    tmp/main grades example

Ann's note says, among other things:

    What changed
      hw1 went from 80% to 40%.
      hw1 gave up 3 days, to save more elsewhere.
      project has been marked.
      project took 3 days.
      Your total went from 87.5% to 87.8%.
      With your days left as they were, your total would be 64%.

A course is a folder. You write its course.json, and `update` keeps gradebook.json and notes/ beside
that. Each run's notes go in a new numbered folder, one file for each student, for you to send. Only
you can read those files. `show` explains one student's days, and `grades` prints everyone's as CSV.

If notes/ has a numbered folder that's later than the gradebook's last, the gradebook has been lost or
replaced by an older copy. All three commands then refuse to run, and name the lowest such folder.
**A loss can't be noticed without such a folder,** as when you've moved the notes away, or the runs
since that copy wrote none.

## course.json

Start from [example/course.json](example/course.json). After you edit it, run `update` again.

| Field | Meaning |
|-|-|
| `name`, `time_zone` | The course's title, and a zone such as `America/New_York` |
| `students` | Each student's id, such as a login or an e-mail address |
| `sections` | Optional groups of students, as in `{"tue": ["ann", "bob"], "thu": ["cy"]}`. See [Sections](#sections) |
| `free_days` | Each student's allowance, from 0 to 366. It's 5 if left out |
| `penalties` | The percentage of a mark that's lost for 1 day late, 2 days, and so on. The last step covers anything later |
| `drop_lowest` | Whether one score is dropped. It's true if left out |
| `assignments` | Each has a `name`, a `due` time and a relative `weight` from 0 to 10,000. It may have a `cap` on free days, its own `penalties`, and `"can_drop": false` |

## Input files

They're CSV with a header line. Other columns are ignored, and each option can be repeated.

| Option | Columns |
|-|-|
| `-s`, `--submissions` | `student`, `assignment`, `attempt` (1, 2, …), `submitted` |
| `-m`, `--marks` | `student`, `assignment`, `attempt`, `percent` (0 to 100 before any penalty, or blank if not marked yet) |
| `-e`, `--extensions` | `student` (or `section:NAME`), `assignment`, `until` (the new deadline) |

Times look like `2027-01-29 23:59`, in the course's zone. `submitted` may also have an offset, as in
`2027-01-30T04:58:00Z`. Where the clock shows a time twice, a time with no offset means the later of
the two, and so does the end of a late day. Any part of a day late counts as a day, and a student's
best marked attempt after its penalty is the one that counts.

Reading a row again changes nothing (NOTES.md has the exceptions, for withdrawals and sections). A row
that differs from the saved one replaces it, and is reported as a correction, but two rows of one run
that disagree about the same record are refused. If any row is wrong, all such rows are listed and
nothing is saved. Each is listed once, with its first problem, however many options name its file.

When a student leaves, take them out of `students` and of any section. Their records stay as they
were, in case you put them back, and their rows are skipped, even new or differing ones. The report says
`Skipped dee's rows.` A cell that can't be read is still refused, but nothing else in such a row is
checked. This only works for a student who has saved records. An id that has none and isn't in
course.json may be a typing slip, so it's refused, and you have to cut out the rows of someone who
left before any were read.

The exit code is 1 for input that was refused, 2 for a wrong option or a file that can't be read or
written, and 3 if the gradebook was saved but its notes or its report weren't finished. The next
`update` finishes them.

## Sections

To extend a whole section with one row, list its students under `sections` in course.json, and name it
in an extensions file:

    student,assignment,until
    section:tue,lab1,2027-02-04 17:00

A section's name is written like a student's id, and matches exactly. A section may be empty, and a
student may be in several or in none. It can't list someone twice, or someone who isn't in `students`.
Submissions and marks can't name a section.

The row grants the extension to each student who's in the section when it's read, and counts as a new
record for each. To correct it, give another row for the section, and to withdraw it, give one that
ends at the due date. Editing `sections` changes nobody's extension: someone who joins gets it when
the row is read again, and someone who moves out keeps it.

A student can have an extension of their own and one from each section, and **the longest counts**:

- A section's row only corrects or withdraws what that section gave, so a snow day never cuts short a
  longer extension.
- A student's own row only grants, corrects or withdraws their own extension. Their first for an
  assignment is a new record, even if a section covers them.
- So **a student's own row can't take back a section's extension.** To do that for one student, edit the
  section to list only them, read its withdrawal, and put the list back. If they're still in the
  section, reading the row that granted it gives it to them again.
- One run can have a student's row beside their sections', in any order, so one file can do for the
  whole term. Two rows that disagree for the same student, or for the same section, are refused.

A row that changes a saved extension gets a `Corrected` line for each student whose copy it changes, in
the section's order. That has the old and new times of that extension, whether or not it's the longest.
If a row is new or a correction for a student whose longest extension ends later, once the whole run is
read, a line after the corrections says so, once for each student and assignment:

    Corrected ann's extension for lab1, from 2027-02-06 17:00 to none.
    ann still has an extension for lab1 to 2027-02-06 17:00.

## The date

`update --as-of TIME` says when you took your export, and is written like a due time. It's saved with
the run's rows, and `show`, `grades` and later updates use it until you give another, which may be
earlier. Records later than the date count as usual. Until a course has a date, all work with no mark
counts as 0. Once it has one, each of a student's assignments is one of these:

| Status | When | In the total |
|-|-|-|
| Marked | Some attempt has a mark, even if it isn't due | It counts |
| Waiting | It's handed in, but no attempt has a mark | It's left out |
| Missing | Nothing is handed in, and work handed in at the date would be more days late, from the student's own deadline, than the cap or the allowance, whichever is smaller | It counts as 0 |
| Open | Nothing is handed in, but it isn't missing yet | It's left out |

The total is the weighted average of what counts, after the drop, so a first mark can lower it. Only
what counts can be dropped. If no weight counts, there's no total. A student gets a note when work
becomes missing or stops being so, even if their total stays the same.

Notes, `show` and `grades` then give two more figures:

- **Counted** is the percentage of the course's whole weight that counts, before the drop.
- **Days waiting** adds up, over the assignments, the further days that the latest unmarked attempt
  could use, within the cap and the allowance. They aren't spent or reserved.

In `grades`, missing work scores `0.00`. Work that's left out, and no total, are empty cells.

## What to watch for

- **Ditto marks can swallow a row.** Two `"` typed as ditto marks, one below the other, are valid CSV.
  They make the second row part of a cell in the first, and there's no warning.
- **Tell a student yourself if you shorten or withdraw an extension** on work that stays open. Their
  standing doesn't change, so they get no note.
- **A submission that's filed under the wrong student can't be taken back,** since no record can be
  deleted. If you mark it 0, it counts. If you leave it unmarked, that work never goes missing.
- **A cancelled assignment still goes missing.** You cancel one by giving it a weight of 0. Once the
  date is late enough, everyone who didn't hand it in gets a note.
- **The zone `EST` has no summer time.** Use a place's name, such as `America/New_York`.

## What's proved, and what's tested

**Proved.** Whenever `update` saves the gradebook, these hold for each student in the course:

- Their scores come from all of their marked attempts, with the course's weights, penalties, caps and
  drop. Lateness is counted exactly, from the due date or the end of the longest extension that they
  still have.
- If the course has a date, exactly the right work is listed as missing. Open and waiting work has no
  weight, takes no days and is never dropped.
- They spend no more than their allowance, or than any assignment's cap.
- No other placing of days within those limits, and no other allowed drop, gives a higher total. That
  includes leaving the days where they were.
- A day is only spent where some attempt is late by that day. In the run in which an extension moves
  their deadline later, it has to be the attempt that counts.
- On a tie, their days stay where they were, except for any that a cap or the last rule gives back. If
  the rest no longer fit the allowance, they may move too.
- Once all of their work is marked or missing, their total is exactly what it would be without a date.
  Their days may still sit elsewhere, since a tie leaves them where earlier runs put them.
- They get one note if their standing changed, and none otherwise. It's worded from the course and
  their own records, and from nobody else's.

It's also proved that:

- the date that's saved and used is the one on the command line, or else the one that was saved before;
- the whole text of every file on the command line is handed to the code that reads rows;
- no submission or mark is deleted, and an extension is at most corrected or marked as withdrawn;
- a section's row changes nothing for anyone outside the section. For those in it, it leaves alone
  their submissions, their marks, their own extensions and what other sections gave them;
- a student's own row of extensions changes nothing for anyone else, and leaves alone their submissions,
  their marks and all that their sections gave them;
- as a row of extensions is read, each saved extension whose time it changes, or that it withdraws or
  gives back, gets a correction. How the times are written, and that later rows of the run leave the
  correction in the list, are only tested;
- a student who isn't in the course keeps exactly the records and the standing that they had, and gets
  no new note;
- a note is saved before it's written, and stays saved until writing it has succeeded;
- notes, and the corrections that were found, stay saved until a report of them all has been printed;
- a run that's refused has saved nothing, and every problem that it's refused for is handed over to
  be printed.

**Where the proofs stop.** They begin once course.json and gradebook.json have been read, and end
where the gradebook and the notes are handed over to be written. They don't show that the saved times,
marks and extensions are the ones that your rows gave, or that a record only changes when a row says
so. That's only tested. They take dates and time zones on trust, and don't show that a run finishes or
that valid input is accepted.

**Checked as it runs.** The ranges of marks, weights and days, the order of penalty steps and the form
of ids and names are checked whenever they're read.

**Only tested.**

- Reading and writing the files: reaching every row, finding the wrong rows and the corrections, and
  putting each note in the right file.
- That a run with the rows of a student who has left gives the same gradebook and notes as one without.
- Which section a row names, that it reaches each student there, and who `still has` an extension.
  Random rows are compared with a separate model, while the sections and the due date are edited.
- That the order of a run's extension rows changes no deadline, and that its new records and corrections
  are exactly what changed in the saved extensions.
- That each wrong row is listed once, and that a lost or older gradebook is noticed, but never because
  of an `update` that's running or was cut short.
- That reading the last run's rows again changes nothing, and that notes, `show` and `grades` treat a
  section's extension like a student's own.
- That earlier work is never more days late than later work, even as the clocks change. It's tried at
  each kind of change that any zone has from 2010 to 2030.
- The rest of what `update`'s report says, including who was left out and whose rows were skipped.
- What the notes, `show` and `grades` say, including how much is counted and the days waiting. Random
  terms of 20 runs, with and without dates and with the course edited between runs, are compared with
  a separate model that tries every placing of days. Each figure has to be the model's, and each
  reason has to be true. These terms have two students and up to four assignments.
- That a note tells nothing of the class list: it has to be the note that the student would get alone
  in the course.
- That as few days as possible move when some must, and that an extension, a better mark or another
  attempt never lowers a total at the same date, apart from a first mark once there's a date.
- That a crash, a power cut, a failing disk or a second run at the same time loses no record and no
  note. These are simulated.

A class of 5,000 with 30 assignments takes a few seconds.

[NOTES.md](NOTES.md) has the rules that must always hold, and those that the spec doesn't give.
