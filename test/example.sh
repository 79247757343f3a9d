#!/bin/sh
# Runs the README's example through the built program, $PROGRAM.
set -eu

cp -R "$(dirname "$0")/../example" cs101
cd cs101
rm -rf gradebook.json notes  # In case someone has tried the example where it is.

"$PROGRAM" update . -s march-submissions.csv -m march-marks.csv > /dev/null
"$PROGRAM" update . -s may-submissions.csv -m may-marks.csv -e may-extensions.csv > printed
diff - printed <<END
Read 3 new records.
Wrote 2 notes:
  notes/002/ann.txt
  notes/002/bob.txt
END

grep -qF 'hw1 gave up 3 days, to save more elsewhere.' notes/002/ann.txt
grep -qF 'hw2 gave back 2 days, as your extension leaves less to cover.' notes/002/bob.txt

"$PROGRAM" grades . | cut -d, -f1-4 > printed
diff - printed <<END
student,total,days left,dropped
ann,87.80,0,hw1
bob,35.90,5,hw3
cy,19.40,5,hw2
END

# Only their owner can read the gradebook and the notes.
for file in gradebook.json notes/*/*; do
  [ "$(ls -l "$file" | cut -c1-10)" = "-rw-------" ]
done
