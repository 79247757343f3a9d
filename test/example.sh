#!/bin/sh
# Runs the README's example through the built program, $PROGRAM, without its dates and then with them.
set -eu

cp -R "$(dirname "$0")/../example" cs101
cd cs101
rm -rf gradebook.json notes  # In case someone has tried the example where it is.

"$PROGRAM" update . -s march-submissions.csv -m march-marks.csv > /dev/null
"$PROGRAM" update . -s may-submissions.csv -m may-marks.csv -e may-extensions.csv > printed
diff - printed <<END
Read 7 new records.
Wrote 3 notes:
  notes/002/ann.txt
  notes/002/bob.txt
  notes/002/cy.txt
END

grep -qF 'hw1 gave up 3 days, to save more elsewhere.' notes/002/ann.txt
grep -qF 'hw2 gave back 2 days, as your extension leaves less to cover.' notes/002/bob.txt

"$PROGRAM" grades . | cut -d, -f1-4 > printed
diff - printed <<END
student,total,days left,dropped
ann,87.80,0,hw1
bob,86.30,5,hw3
cy,83.20,5,hw3
END

rm -r gradebook.json notes
"$PROGRAM" update . --as-of "2027-03-14 09:00" -s march-submissions.csv -m march-marks.csv > /dev/null
"$PROGRAM" update . --as-of "2027-05-10 09:00" -s may-submissions.csv -m may-marks.csv -e may-extensions.csv > printed
[ "$(head -n 1 printed)" = "As of 2027-05-10 09:00." ]

grep -qF 'project: open, due 2027-04-30 17:00' notes/001/ann.txt
grep -qF 'Your total went from 87.5% to 87.8%.' notes/002/ann.txt
grep -qF 'hw3 is now missing.' notes/002/cy.txt

"$PROGRAM" grades . | cut -d, -f1-6 > printed
diff - printed <<END
student,total,days left,dropped,counted,days waiting
ann,87.80,0,hw1,100.00,0
bob,86.30,5,hw3,100.00,0
cy,83.20,5,hw3,100.00,0
END

# Only their owner can read the gradebook and the notes.
for file in gradebook.json notes/*/*; do
  [ "$(ls -l "$file" | cut -c1-10)" = "-rw-------" ]
done
