#!/bin/sh
# If a run's report can't be printed, the next run has to list its notes, or nobody would send them.
set -eu

cp -R "$(dirname "$0")/../example" cs101
cd cs101
rm -rf gradebook.json notes  # In case someone has tried the example where it is.

code=0
"$PROGRAM" update . -s march-submissions.csv -m march-marks.csv >&- 2> /dev/null || code=$?
"$PROGRAM" update . > printed
diff - printed <<END
Read 0 new records.
Wrote 3 notes:
  notes/001/ann.txt
  notes/001/bob.txt
  notes/001/cy.txt
END

[ "$code" = 3 ]
