# Notes

## Open questions about the spec
Only the reviewers', in REVIEWS.md: 5 to 12, and the last sentence of 4.

## Rules that must always hold
1. I never spend more whole days than my allowance, or than an assignment's cap.
2. No other way to place my days gives me a higher total, so moving them never leaves me worse off
   than keeping them where they were. If the course has a date, that's my total at that date.
3. If moving my days gains nothing, they stay where they were.
4. An approved extension never uses up one of my free days.
5. I get a note when my standing changes, and only then. It says nothing about anyone else.
6. A run that's refused or cut short never loses a record, a note or the news of a correction, and
   never saves half its input.
7. Every figure and reason in my note is true.
8. At the same date, an extension, a better mark or another attempt never lowers my total. An
   assignment's first mark can, but only in a course that has a date.
9. The rows of a student who has left change nothing in the gradebook, and nothing in anyone's note.
10. Against the same deadline, work that was handed in earlier is never more days late than work that
    was handed in later.
11. Every file that the professor gives is read, and they're told of every correction, every note and
    every wrong row.
12. Work that's open or waiting never affects my total, and is never my dropped score.
13. Once all my work is marked or missing, my total is exactly what it would be without a date.
14. A section's row changes nothing for me if I'm not in that section.
15. A row for me never takes away time that a section gave me, and a section's row never takes away
    time that it didn't give.
16. While course.json stays the same, reading the last run's rows again changes nothing.
17. Having sections in the program makes no difference to a course that has never used them.
18. The professor is told of every change to a saved extension.
19. The order of a run's accepted extension rows never changes anyone's deadline.
20. No command uses a gradebook that's older than a numbered folder in notes/.

## Other rules that a user would notice
- The "lowest" score, which is dropped, is the one whose removal leaves the highest total. With equal
  weights that's the lowest percentage.
- Of several attempts, the best marked one after its penalty counts, and not the latest.
- Until a course has a date, a total is the credit earned so far out of the whole course. Work with no
  mark counts as 0, whether it's missing or not yet due, and can be the dropped score.
- A date can be replaced, but not taken away.
- Whether work is missing goes by the whole allowance, however many days the student has left. Work
  with a weight of 0 can be missing too, and can have days waiting.
- A student's "standing" is their total, each assignment's score, which assignments are missing, where
  their days sit and how many are left. So a new mark brings a note even if no day moves, and a
  submission with no mark only does if the work was missing.
- These alone bring no note: a new date, a change in how much is counted or in the days waiting, and
  going between a total of 0 and none. A note that's written for another reason does mention the last.
- If a missing assignment is renamed or taken out of course.json, the note says that it's no longer
  missing, as it's no longer in the course.
- The days waiting can be more than the days left, or than the allowance, since each assignment's are
  limited by themselves.
- If a tie would leave days where they are and an extension would give them back, the extension wins,
  but only in the run that grants or lengthens it. After that, ties leave the days alone again.
- Seconds are ignored, so 23:59:30 meets a deadline of 23:59. A date with no time is refused.
- A late day ends at the deadline's time of day, even if the clocks change in between.
- A time that the clock skips is accepted, and falls between the times on either side of the jump.
- The report writes the first of two 01:45s as `01:45 (before the clocks went back)`, and the second
  as `01:45`. A row that moves a submission from one to the other is a correction.
- Free days only go to marked work, and can cover part of its lateness.
- A day is only spent if it gains something. Once spent, it stays even where it has stopped saving
  anything, as on a dropped score, until it's needed elsewhere or has no lateness left to cover.
- When days must move, as few as possible are taken from where they were.
- When days go back to a student, the note gives the cause: a lower cap, a new extension, less
  lateness than was recorded, or, with a new extension, that they would save nothing. If an
  assignment ends up with more days, the note only says how many more.
- When days move for a gain, the note says what the total would have been had they stayed, leaving
  out any that are over a lowered cap.
- Nothing is dropped if that would lower the total, or leave no weight that counts.
- Totals are compared exactly, and shown rounded half up to two places.
- A penalty step can't be smaller than the one before it.
- Two rows in one run that disagree about the same record are refused.
- A wrong row's first problem is the one found first: as a submission, then as a mark, then as an
  extension. A wrong header is listed once too. Another path or a link to a file is the same file.
- A mark needs its submission, from the same run or an earlier one. A blank mark erases nothing.
  Records can't be deleted, so to cancel an attempt, mark it 0.
- A new extension that ends before the due date is refused. One that ends at the due date withdraws
  the saved extension, unless that ends then too.
- If a withdrawal's row is read again after the due date is brought forward, it grants an extension to
  the old date, and is reported as a correction. If the due date moves later, the row can be read again
  until another row replaces it, even one in the same run. After that it's refused.
- A row for an assignment that isn't in course.json is refused, unless it's skipped because its student
  has left. Names match exactly, and two students or assignments that differ only in case can't both
  be listed.
- A section's first row for an assignment is a new record for each student, even one who has another
  extension.
- A section's row is refused if it ends before the due date, unless the section has students and each
  of them has that row already. If it disagrees with another of the section's rows, the first such
  student is named.
- An older gradebook may have a section's extension that a student's own row cut short. It stays so
  until the section's row is read again, which gives it back and is reported as a correction.
- A renamed section is a new one, so its rows don't correct those that were read under the old name.
- A student who's taken out of course.json keeps their records but gets no notes or grades. Each
  `update` names them.
- The `still has` lines come in the order of the rows that bring them, and then the section's order.
- If a report is lost, the next run doesn't repeat its `Skipped` or `still has` lines.
- An assignment with records can't be renamed or removed. A weight of 0 cancels it.
- `show` and `grades` refuse to run if an edit to course.json would change a standing that they
  print, until `update` has run.
- A numbered folder in notes/ is one that's named as `update` would name it, such as 002 or 1000, or a
  link with such a name. So 2 and 002-old don't count. Nor does a plain file, unless it's in the way of
  a run's notes. If notes/ can't be listed, as when it's a link out of the course's folder, every
  command exits with 2.
- A gradebook that's lost, older or damaged is reported in place of any other problem, apart from a
  wrong option.
- After a run that didn't finish, the next `update` may write and list its notes again, under the
  same names, and report its corrections again.
