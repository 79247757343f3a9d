# latedays

latedays is a command for a professor who gives each student some free late days.

Late work normally loses part of its mark, and loses more for each day that it's late. A **free late
day** cancels one day of lateness on one assignment. Each student has only a few for the whole term, so
it matters where they're spent, and the best choice changes as more work is marked.

This program makes the choice for them. Each time you run it, it reads new submissions, marks and
extensions into a saved gradebook, and moves every student's free days to where they give the highest
total. It then writes a private note to each student whose standing changed, such as by a new score or
a day that moved, to say where their days are and why.

## An example

Build the program with `stet build`, which writes tmp/main. Run the commands below from the project's
top.

A course is a folder with a course.json in it. The one in [example/](example/course.json) has three
students, who have 5 free days each. It has three homeworks, of which one is dropped, and a
project that weighs as much as all three. Work loses 10% of its mark for one day late, 25% for two, 50%
for three and all of it after that.

In March, you export the work so far. example/march-submissions.csv begins like this:

    student,assignment,attempt,submitted
    ann,hw1,1,2027-02-01 10:15
    ann,hw2,1,2027-02-19 22:40
    ann,hw2,2,2027-02-21 18:05

The marks for those attempts begin example/march-marks.csv:

    student,assignment,attempt,percent
    ann,hw1,1,80
    ann,hw2,1,60
    ann,hw2,2,95

`update` reads both files. Its `--as-of` says when you exported them.

    $ tmp/main update example --as-of "2027-03-14 09:00" -s example/march-submissions.csv -m example/march-marks.csv
    As of 2027-03-14 09:00.
    Read 18 new records.
    Wrote 3 notes:
      notes/001/ann.txt
      notes/001/bob.txt
      notes/001/cy.txt

Ann was three days late with hw1, and two with her better attempt at hw2, so her five days cover both.
In May she hands in the project three days late, and Bob is granted an extension for hw2.

    $ tmp/main update example --as-of "2027-05-10 09:00" -s example/may-submissions.csv -m example/may-marks.csv -e example/may-extensions.csv
    As of 2027-05-10 09:00.
    Read 7 new records.
    Wrote 3 notes:
      notes/002/ann.txt
      notes/002/bob.txt
      notes/002/cy.txt

Her days now save more on the project, so three of them move there, and hw1 becomes her dropped score.
Her note begins as follows, and goes on to explain each assignment.

    $ head -n 13 example/notes/002/ann.txt
    CS 101: late days for ann

    You have spent 5 of your 5 free days, and have 0 left.
    As of 2027-05-10 09:00, your total is 87.8%.
    So far, 100% of the course is counted.

    What changed
      hw1 went from 80% to 40%.
      hw1 gave up 3 days, to save more elsewhere.
      project has been marked.
      project took 3 days.
      Your total went from 87.5% to 87.8%.
      With your days left as they were, your total would be 64%.

`grades` prints the whole class as CSV.

    $ tmp/main grades example
    student,total,days left,dropped,counted,days waiting,hw1 score,hw1 days,hw2 score,hw2 days,hw3 score,hw3 days,project score,project days
    ann,87.80,0,hw1,100.00,0,40.00,0,95.00,2,74.00,0,90.00,3
    bob,86.30,5,hw3,100.00,0,88.00,0,91.50,0,79.00,0,84.00,0
    cy,83.20,5,hw3,100.00,0,97.00,0,85.00,0,0.00,0,78.00,0

Bob has all five days left, because his extension gave back the two that he had spent on hw2. Cy never
handed in hw3, so it scores 0 and is dropped. To have one student's days explained, run
`tmp/main show example bob`. To start again, remove example/gradebook.json and example/notes.

## The course's folder

You write course.json, and `update` keeps gradebook.json and notes/ beside it. Each run's notes go in a
new numbered folder, with one file for each student, for you to send. Only you can read those files.

If notes/ has a numbered folder that's later than the gradebook's last, the gradebook has been lost or
replaced by an older copy. All three commands then refuse to run, and name the lowest such folder.
**A loss can't be noticed without such a folder,** as when you've moved the notes away, or the runs
since that copy wrote none.

## course.json

Start from [example/course.json](example/course.json). After you edit it, run `update` again.

| Field | Meaning |
|-|-|
| `name`, `time_zone` | The course's title, and a zone such as `America/New_York` |
| `students` | Each student's id, such as a login or an e-mail address |
| `sections` | Optional groups of students, as in `{"tue": ["ann", "bob"], "thu": ["cy"]}`. See [Sections](#sections) |
| `free_days` | Each student's allowance, from 0 to 366. It's 5 if left out |
| `penalties` | The percentage of a mark that's lost for 1 day late, 2 days, and so on. The last step covers anything later |
| `drop_lowest` | Whether one score is dropped. It's true if left out |
| `assignments` | Each has a `name`, a `due` time and a relative `weight` from 0 to 10,000. It may have a `cap` on free days, its own `penalties`, and `"can_drop": false` |

## Input files

The input files are CSV with a header line. Other columns are ignored, and each option can be repeated.

| Option | Columns |
|-|-|
| `-s`, `--submissions` | `student`, `assignment`, `attempt` (1, 2, …), `submitted` |
| `-m`, `--marks` | `student`, `assignment`, `attempt`, `percent` (0 to 100 before any penalty, or blank if not marked yet) |
| `-e`, `--extensions` | `student` (or `section:NAME`), `assignment`, `until` (the new deadline) |

Times look like `2027-01-29 23:59`, in the course's zone. `submitted` may also have an offset, as in
`2027-01-30T04:58:00Z`. Where the clock shows a time twice, a time with no offset means the later of
the two, and so does the end of a late day. Any part of a day late counts as a day, and a student's
best marked attempt after its penalty is the one that counts.

Reading a row again changes nothing (NOTES.md has the exceptions, for withdrawals and sections). A row
that differs from the saved one replaces it, and is reported as a correction, but two rows of one run
that disagree about the same record are refused. If any row is wrong, all such rows are listed and
nothing is saved. Each is listed once, with its first problem, however many options name its file.

When a student leaves, take them out of `students` and of any section. Their records stay as they
were, in case you put them back, and their rows are skipped, even new or differing ones. The report says
`Skipped dee's rows.` A cell that can't be read is still refused, but nothing else in such a row is
checked. This only works for a student who has saved records. An id that has none and isn't in
course.json may be a typing slip, so it's refused, and you have to cut out the rows of someone who
left before any were read.

The exit code is 1 for input that was refused, 2 for a wrong option or a file that can't be read or
written, and 3 if the gradebook was saved but its notes or its report weren't finished. The next
`update` finishes them.

## Sections

To extend a whole section with one row, list its students under `sections` in course.json, and name it
in an extensions file:

    student,assignment,until
    section:tue,lab1,2027-02-04 17:00

A section's name is written like a student's id, and matches exactly. A section may be empty, and a
student may be in several or in none. It can't list someone twice, or someone who isn't in `students`.
Submissions and marks can't name a section.

The row grants the extension to each student who's in the section when it's read, and counts as a new
record for each. To correct it, give another row for the section, and to withdraw it, give one that
ends at the due date. Editing `sections` changes nobody's extension: someone who joins gets it when
the row is read again, and someone who moves out keeps it.

A student can have an extension of their own and one from each section, and **the longest counts**:

- A section's row only corrects or withdraws what that section gave, so a snow day never cuts short a
  longer extension.
- A student's own row only grants, corrects or withdraws their own extension. Their first for an
  assignment is a new record, even if a section covers them.
- So **a student's own row can't take back a section's extension.** To do that for one student, edit the
  section to list only them, read its withdrawal, and put the list back. If they're still in the
  section, reading the row that granted it gives it to them again.
- One run can have a student's row beside their sections', in any order, so one file can do for the
  whole term. Those are separate records, so their times can differ.

A row that changes a saved extension gets a `Corrected` line for each student whose copy it changes, in
the section's order. That has the old and new times of that extension, whether or not it's the longest.
If a row is new or a correction for a student whose longest extension ends later, once the whole run is
read, a line after the corrections says so, once for each student and assignment:

    Corrected ann's extension for lab1, from 2027-02-06 17:00 to none.
    ann still has an extension for lab1 to 2027-02-06 17:00.

## The date

`update --as-of TIME` says when you took your export, and is written like a due time. It's saved with
the run's rows, and `show`, `grades` and later updates use it until you give another, which may be
earlier. Records later than the date count as usual. Until a course has a date, all work with no mark
counts as 0. Once it has one, each of a student's assignments is one of these:

| Status | When | In the total |
|-|-|-|
| Marked | Some attempt has a mark, even if it isn't due | It counts |
| Waiting | It's handed in, but no attempt has a mark | It's left out |
| Missing | Nothing is handed in, and work handed in at the date would be more days late, from the student's own deadline, than the cap or the allowance, whichever is smaller | It counts as 0 |
| Open | Nothing is handed in, but it isn't missing yet | It's left out |

The total is the weighted average of what counts, after the drop, so a first mark can lower it. Only
what counts can be dropped. If no weight counts, there's no total. A student gets a note when work
becomes missing or stops being so, even if their total stays the same.

Notes, `show` and `grades` then give two more figures:

- **Counted** is the percentage of the course's whole weight that counts, before the drop.
- **Days waiting** adds up, over the assignments, the further days that the latest unmarked attempt
  could use, within the cap and the allowance. They aren't spent or reserved.

In `grades`, missing work scores `0.00`. Work that's left out, and no total, are empty cells.

## What to watch for

- **Ditto marks can swallow a row.** Two `"` typed as ditto marks, one below the other, are valid CSV.
  They make the second row part of a cell in the first, and there's no warning.
- **Tell a student yourself if you shorten or withdraw an extension** on work that stays open. Their
  standing doesn't change, so they get no note.
- **A submission that's filed under the wrong student can't be taken back,** since no record can be
  deleted. If you mark it 0, it counts. If you leave it unmarked, that work never goes missing.
- **A cancelled assignment still goes missing.** You cancel one by giving it a weight of 0. Once the
  date is late enough, everyone who didn't hand it in gets a note.
- **The zone `EST` has no summer time.** Use a place's name, such as `America/New_York`.

## Speed

The time that a run takes depends on the allowance, as well as on the size of the class. With 5,000
students and 30 assignments, `grades` took half a second with 5 free days, and 13 seconds with 366.
`update` does the same work, and also reads the rows and writes the notes.

## What's proved, and what's only tested

What's proved has been checked by Stet's prover for every input. What's only tested has been tried on
examples, many of them drawn at random.

### The promises of SPEC.md

These are proved for each student in the course, whenever `update` saves the gradebook:

- **They spend no more whole days than their allowance, or than any assignment's cap.**
- **Moving their days never gives a lower total than leaving them would.** In fact, no other placing of
  days within those limits, and no other allowed drop, gives a higher one.
- **A tie leaves their days where they were,** except for any that a cap or the next promise gives back.
  If the rest no longer fit the allowance, they may move too.
- **An extension never uses up a free day.** A day is only spent where some attempt is late by that day,
  counting from the end of their longest extension. In the run in which an extension moves their
  deadline later, it has to be the attempt that counts.
- **They get one note if their standing changed, and none otherwise.** It's worded from the course and
  their own records, and from nobody else's. That what it says is true is only tested.

The proofs begin once course.json and gradebook.json have been read, and end where the gradebook and
the notes are handed over to be written. They take dates and time zones on trust, and don't show that a
run finishes or that valid input is accepted. The ranges of marks, weights and days, the order of
penalty steps and the form of ids and names are checked whenever they're read.

### Scores and totals

It's proved that:

- a student's scores come from all of their marked attempts, with the course's weights, penalties, caps
  and drop, and that lateness is counted exactly from their own deadline;
- the date that's saved and used is the one on the command line, or else the one that was saved before;
- if there's a date, exactly the right work is listed as missing, and open and waiting work has no
  weight, takes no days and is never dropped;
- once all of a student's work is marked or missing, their total is exactly what it would be without a
  date. Their days may still sit elsewhere, since a tie leaves them where earlier runs put them.

It's only tested that:

- as few days as possible move when some must;
- an extension, a better mark or another attempt never lowers a total at the same date, apart from a
  first mark once there's a date;
- earlier work is never more days late than later work, even as the clocks change. That's tried at each
  kind of change that any zone has from 2010 to 2030.

### Reading rows

It's proved that:

- the whole text of every file on the command line is handed to the code that reads rows;
- no submission or mark is deleted, and an extension is at most corrected or marked as withdrawn;
- a row of extensions changes nothing for anyone but the student, or the section's students, that it
  names. For them, it changes only their own extensions or only what that section gave, as the case may
  be;
- as such a row is read, each saved extension that it changes, withdraws or gives back gets a
  correction;
- a student who isn't in the course keeps exactly the records and the standing that they had, and gets
  no new note.

It's only tested that:

- every row is reached, the saved times, marks and extensions are the ones that your rows gave, and a
  record only changes when a row says so;
- every wrong row is found, and is listed once;
- a section's row is matched to the right section, reaches each student there, and is then scored and
  worded like a student's own;
- a run's new records and corrections are exactly what changed, with the right times, and the right
  students are said to still have an extension;
- the order of a run's extension rows changes no deadline, and reading the last run's rows again changes
  nothing;
- a run with the rows of a student who has left gives the same gradebook and notes as one without.

### Saving and reporting

It's proved that:

- a run that's refused has saved nothing, and every problem that it's refused for is handed over to be
  printed;
- a note is saved before it's written, and stays saved until writing it has succeeded;
- notes, and the corrections that were found, stay saved until a report of them all has been printed.

It's only tested that:

- each figure and reason in the notes, `show` and `grades` is right. Random terms of 20 runs, with two
  students and up to four assignments, are compared with a separate model that tries every placing of
  days;
- a note goes in the right file, and tells nothing of the class list;
- the rest of `update`'s report is right, including who was left out and whose rows were skipped;
- a crash, a power cut, a failing disk or a second run at the same time loses no record and no note.
  These are simulated;
- a lost or older gradebook is noticed, but never because of an `update` that's running or was cut short;
- gradebooks that earlier versions saved still open, and mean the same.

## Working on the program

[NOTES.md](NOTES.md) has the rules that must always hold, and the smaller ones that aren't given here.
To check a change, run `stet prove --thorough` and then `stet test --thorough --scripts`.

The code is in src/. main.stet takes an update through these steps:

| Step | Modules |
|-|-|
| Load the course and the gradebook | `folder`, `course`, `gradebook`, `entry_format` |
| Read the rows | `sheets` for CSV, and `records` for what a row means |
| Work out lateness and scores | `times`, `coursework`, `scoring`, `totals` |
| Place the days | `reallocation` for the class, `review` for one student, then `allocation` and `knapsack` |
| Word the notes and the report | `notes`, `statement`, `figures`, `reports` |

A module's tests are beside it. The top of src/main.tests lists those that run the whole program.
