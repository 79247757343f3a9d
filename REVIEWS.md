# Reviews

## 2027-01-09, at 0321b80

Two bugs, both in what `update` reports. I found no wrong total and no wrong placing of days.

**Tried,** all on the built program:
- 1,000 random terms of 12 runs, against a model of my own that tries every placing of days. They had
  overlapping sections, withdrawals, dates, and edits to the allowance and the sections. Totals,
  limits, ties and who gets a note all agreed, and repeating each run changed nothing.
- About 80 odd files and cells: line endings, encodings, quotes, repeated headers, far dates, offsets.
- Sections' rows against students' own, with due dates moved and sections renamed.
- A gradebook that was cut short, linked, lost or older, 20 runs at once, and 13 runs killed partway.
- 5,000 students with 30 assignments and 50 sections (5 s), 200 assignments, and 20,000 attempts.

In the cases below, lab1 is due at 2027-02-02 17:00, with 3 free days and penalties of 10, 25, 50 and
100. The section `tue` is ann and bob. Ann handed lab1 in at 2027-02-06 12:00, and was marked 80. Each
row is an extensions file, read in a run of its own.

### Bugs

**1. A student's own extension is withdrawn or shortened with no report, while a section's covers it.**

    ann,lab1,2027-02-06 17:00
    section:tue,lab1,2027-02-06 17:00
    ann,lab1,2027-02-02 17:00

- Right: the third run reports that ann's own extension was withdrawn. README.md says that a row that
  differs from the saved one "is reported as a correction", and rule 11 in NOTES.md that the professor
  is told of every one. Both make an exception only for a section's row.
- Seen: `Read 0 new records.` and `Nobody's standing changed.`, just as for a row that's read again,
  but her own extension is gone from gradebook.json. `ann,lab1,2027-02-03 17:00` shortens it as quietly.
- Harm: a slip or an old file goes unnoticed. If the section's row is withdrawn later, ann pays 3 free
  days and scores 72, for work that her own extension had covered.
- The test "a student's row corrects their own extension, or else their sections'" expects this
  silence, and so does the model in src/drawn_sections.tests.

**2. A wrong row is listed twice if one file has both submissions and marks.** This one is small.

- Input: `update c -s work.csv -m work.csv`, as in the ticket's own cases, where work.csv has the row
  `section:tue,lab1,1,2027-02-06 12:00,80`. An unknown student or a broken row does the same.
- Right: one line. The ticket says "Each wrong row is listed once".
- Seen: the same line twice, `work.csv: line 2: "section:tue" names a section, which only an extension can do`.

### For the owner to decide

Each of these is named in NOTES.md, or lies just outside a rule there. I saw each, and each could hurt.

1. **Should a second withdrawal for one student work?** After `section:tue,lab1,2027-02-05 17:00`,
   `ann,lab1,2027-02-02 17:00` withdraws hers. Correcting the section to `2027-02-06 17:00` gives it back
   to her. The same withdrawal now does nothing and says nothing, as it counts as a row that's read
   again, so she keeps 80 and her days in place of 72 and none. That goes for anyone who has ever had a
   withdrawal for the assignment, though README.md says that you can withdraw a section's extension for
   one student. The way round is to grant her one minute, and then withdraw that.
2. **Should granting a student an extension cost them days?** After `section:tue,lab1,2027-02-06 17:00`,
   a newly approved `ann,lab1,2027-02-03 17:00` cuts the snow day short, and she spends 3 days. It's
   reported. In the other order she spends none. This is open question 2, and goes against rules 4 and 8.
3. **Should `grades` and `show` notice a lost or older gradebook?** With gradebook.json gone and notes/001
   still there, `grades` gives everyone 0.00 and exits with 0. With an older copy, it gave ann 36.00
   after her note had said 86. `update` also succeeds, until it has a note to write.
4. **Should one extensions file do for the whole term?** Once it has a section's row and a member's own
   row with another time, it's refused on every run, even if both are saved already (open question 3).
   It's also refused once the due date has moved past a section's row and someone has joined the
   section, or once it has withdrawals at both an old due date and a new one.
5. **Should a withdrawal that withdraws nothing say so?** Rename `tue` to `Tue`, and withdraw the
   extension under the new name. The report says `Read 2 new records.`, and both students keep it.
6. **Should a withdrawal stay one?** If the due date is brought forward and a section's withdrawal is
   read again, the whole section gets an extension to the old date. It's reported.

## 2027-01-09, second review, at 9eabeda

I found no new bug. The code hasn't changed since the review above, so its two bugs still stand.

**Tried,** all on the built program, and mostly where that review didn't look:
- What the notes say. In 1,500 random terms of 14 runs, with up to six assignments, I edited the weights,
  caps, penalties, due dates, drop, zone and allowance, and students left and came back. Totals, the
  fewest days moved, and the notes' scores and reasons agreed with a model of my own. Each note matched `show`.
- The same terms on the program from before sections (rule 17). Reports, notes and `grades` were the
  same, and its gradebooks open. So does one from the first version.
- 1,500 terms of sections' rows, each run repeated and then tried in reverse order. No standing
  differed, though six runs were refused in one order only, after the due date had moved.
- Wrong rows' line numbers in 1,500 files with blank lines and cells of several lines. About 100 odd
  times, marks, files and ids, 23 odd copies of course.json, and every zone's clock in 2027 and 2045.
- Links, pipes, file modes, a course inside a course, a save that fails, and a report that can't be printed.
- The largest allowance, 366. It takes 20 s for 5,000 students with 30 assignments, and 85 s for 1,000
  with 150. `grades` takes as long.

In the cases below, hw1 is due at 2027-02-02 17:00 and hw2 a week later. They have equal weights and no
drop, with 3 free days and penalties of 10, 25, 50 and 100.

**More cases for whoever fixes the two bugs above:**
- Bug 1: after `section:tue,hw1,2027-02-05 17:00`, a new `bob,hw1,2027-02-05 17:00` gives
  `Read 0 new records.` and no correction. Yet it's saved, and he keeps it when the section's is withdrawn.
- Bug 2: with `-s work.csv -m work.csv`, a new row with a mark and an unreadable time is listed twice
  in different words, the second time as `has no submission`.

### For the owner to decide

I saw each of these. None breaks a written rule, but each could hurt. They follow on from the six above.

7. **Should a cell that swallows a row be pointed out?** In this file, `"` is typed as a ditto mark:

       student,assignment,until,reason
       ann,hw1,2027-02-05 17:00,snow
       bob,hw1,2027-02-05 17:00,"
       cy,hw1,2027-02-05 17:00,"

   That's valid CSV, in which cy's row is part of bob's reason. The run succeeds with `Read 2 new
   records.`, and cy pays 2 free days for work handed in at 2027-02-04 10:00.
8. **Should a student be told when their extension is withdrawn?** Ann's note says `hw2: open, due
   2027-02-20 17:00`. Withdrawing that extension as of 2027-02-06 09:00 is reported to you, but she gets
   no note, as a deadline isn't part of a standing. If the next run is after she has handed in by the
   date that she was given, she scores 0.
9. **Should there be a way to take back a submission that's filed under the wrong student?** Ann has 90
   for hw1, and is given someone else's unmarked hw2. NOTES.md says to cancel it with a mark of 0. With a
   date, that takes her total from 90 to 45 before hw2 is due. Left unmarked, it stays waiting and never
   becomes missing, so if she hands nothing in, she ends the term with 90 in place of 45.
10. **Should reading a section's row for a newcomer undo one student's withdrawal?** Withdraw ann's with
    her own row, add cy to the section, and read the section's row again, as README.md says to. Ann gets
    hers back too. It's reported, and NOTES.md names it, but question 1 means that the same withdrawal
    won't work a second time.
11. **Should a cancelled assignment go missing?** The program says to cancel one with a weight of 0. Once
    the date is past it, everyone who didn't hand it in gets a note with `hw2 is now missing` and
    `missing, so it scores 0%`. The next line does say that it has no weight.
12. **Should `"time_zone": "EST"` be refused?** It's accepted, and has no summer time. Against a due time
    of 2027-04-09 17:00, work from `2027-04-09T17:45:00-04:00` is on time. In America/New_York it's late.
