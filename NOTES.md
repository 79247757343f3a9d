# Notes

## Rules that must always hold
"I" is a student. The tests refer to these rules by number.

### Days and totals
1. I never spend more whole days than my allowance, or than an assignment's cap.
2. No other way to place my days gives me a higher total, so moving them never leaves me worse off
   than keeping them where they were. If the course has a date, that's my total at that date.
3. If moving my days gains nothing, they stay where they were.
4. An approved extension never uses up one of my free days.
5. At the same date, an extension, a better mark or another attempt never lowers my total. An
   assignment's first mark can, but only in a course that has a date.
6. Work that's open or waiting never affects my total, and is never my dropped score. Once all my
   work is marked or missing, my total is exactly what it would be without a date.
7. Against the same deadline, work that was handed in earlier is never more days late than work that
   was handed in later.

### Notes to students
8. I get a note when my standing changes, and only then. It says nothing about anyone else.
9. Every figure and reason in my note is true.

### Rows
10. Every file that the professor gives is read. They're told of every wrong row, every note and
    every correction, which includes any change to a saved extension.
11. A section's row changes nothing for me if I'm not in that section, and never takes away time that
    it didn't give. A row for me never takes away time that a section gave me.
12. The order of a run's accepted extension rows never changes anyone's deadline.
13. While course.json stays the same, reading the last run's rows again changes nothing.
14. The rows of a student who has left change nothing in the gradebook, and nothing in anyone's note.

### The gradebook
15. A run that's refused or cut short never loses a record, a note or the news of a correction, and
    never saves half its input.
16. No command uses a gradebook that's older than a numbered folder in notes/.

## Other rules that a user would notice
These are the ones that neither SPEC.md nor README.md gives.

### course.json
- A penalty step can't be smaller than the one before it.
- Two students or assignments that differ only in case can't both be listed.
- An assignment with records can't be renamed or removed.
- `show` and `grades` refuse to run if an edit would change a standing that they print, until `update`
  has run.

### Times
- Seconds are ignored, so 23:59:30 meets a deadline of 23:59. A date with no time is refused.
- A late day ends at the deadline's time of day, even if the clocks change in between.
- A time that the clock skips is accepted, and falls between the times on either side of the jump.
- The report writes the first of two 01:45s as `01:45 (before the clocks went back)`, and the second
  as `01:45`. A row that moves a submission from one to the other is a correction.

### Where the days go
- Free days only go to marked work, and can cover part of its lateness.
- A day is only spent if it gains something. Once spent, it stays even where it has stopped saving
  anything, as on a dropped score, until it's needed elsewhere or has no lateness left to cover.
- When days must move, as few as possible are taken from where they were.
- If a tie would leave days where they are and an extension would give them back, the extension wins,
  but only in the run that grants or lengthens it. After that, ties leave the days alone again.

### Totals and the date
- The "lowest" score, which is dropped, is the one whose removal leaves the highest total. With equal
  weights that's the lowest percentage. Nothing is dropped if that would lower the total, or leave no
  weight that counts.
- Totals are compared exactly, and shown rounded half up to two places.
- Until a course has a date, work with no mark can be the dropped score, even if it isn't due yet.
- A date can be replaced, but not taken away.
- Whether work is missing goes by the whole allowance, however many days the student has left.
- The days waiting can be more than the days left, or than the allowance, since each assignment's are
  limited by themselves. Work with a weight of 0 can have them too.

### Notes to students
- A student's "standing" is their total, each assignment's score, which assignments are missing, where
  their days sit and how many are left. So a new mark brings a note even if no day moves, and a
  submission with no mark only does if the work was missing.
- These alone bring no note: a new date, a change in how much is counted or in the days waiting, and
  going between a total of 0 and none. A note that's written for another reason does mention the last.
- If a missing assignment is renamed or taken out of course.json, the note says that it's no longer
  missing, as it's no longer in the course.
- When days go back to a student, the note gives the cause: a lower cap, a new extension, less
  lateness than was recorded, or, with a new extension, that they would save nothing. If an
  assignment ends up with more days, the note only says how many more.
- When days move for a gain, the note says what the total would have been had they stayed, leaving
  out any that are over a lowered cap.

### Rows
- Names match exactly. A row for an assignment that isn't in course.json is refused, unless it's
  skipped because its student has left.
- A mark needs its submission, from the same run or an earlier one. A blank mark erases nothing.
- A wrong row's first problem is the one found first: as a submission, then as a mark, then as an
  extension. A wrong header is listed once too. Another path or a link to a file is the same file.

### Extensions and sections
- A row that ends before the due date is refused, unless it's saved already. For a section's row, that
  means that the section has students, and that each of them has the row.
- A row that ends at the due date withdraws the saved extension, unless that ends then too.
- If a withdrawal's row is read again after the due date is brought forward, it grants an extension to
  the old date, and is reported as a correction. If the due date moves later, the row can be read again
  until another row replaces it, even one in the same run. After that it's refused.
- A section's first row for an assignment is a new record even for a student who has another extension.
- If two of a section's rows disagree, the refusal names the first student for whom they do.
- A renamed section is a new one, so its rows don't correct those that were read under the old name.
- In a course with no sections, `section:NAME` is refused as an unknown student.
- An older gradebook may have a section's extension that a student's own row cut short. It stays so
  until the section's row is read again, which gives it back and is reported as a correction.

### The report of `update`
- The `still has` lines come in the order of the rows that bring them, and then the section's order.
- Each report names the students who have records but have left. They get no notes or grades.
- After a run that didn't finish, the next `update` may write and list its notes again, under the
  same names, and report its corrections again. It doesn't repeat its `Skipped` or `still has` lines.

### A lost gradebook
- A numbered folder in notes/ is one that's named as `update` would name it, such as 002 or 1000, or a
  link with such a name. So 2 and 002-old don't count. Nor does a plain file, unless it's in the way of
  a run's notes. If notes/ can't be listed, as when it's a link out of the course's folder, every
  command exits with 2.
- A gradebook that's lost, older or damaged is reported in place of any other problem, apart from a
  wrong option.
