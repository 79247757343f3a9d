#!/bin/sh
# Runs a very large class, and a course with the largest allowance and weights.
set -eu

# Takes the numbers of students, assignments and free days. Everything is handed in twice, and late.
try_course() {
  folder="course-$1"
  mkdir "$folder"
  awk -v students="$1" -v assignments="$2" -v days="$3" -v folder="$folder" 'BEGIN {
    course = folder "/course.json"
    printf "{\"name\": \"Large\", \"time_zone\": \"Europe/Paris\", \"free_days\": %d,", days > course
    printf "\"penalties\": [0.25" > course
    for (step = 2; step <= 400; step++) printf ", %.2f", step / 4 > course
    printf "], \"students\": [" > course
    for (s = 0; s < students; s++) printf "%s\"s%d\"", (s ? ", " : ""), s > course
    printf "], \"assignments\": [" > course
    for (a = 0; a < assignments; a++) {
      printf "%s{\"name\": \"a%d\", \"due\": \"2026-12-20 23:59\", \"weight\": %d}", (a ? ", " : ""), a, 10000 - a > course
    }
    print "]}" > course

    print "student,assignment,attempt,submitted,percent"
    for (s = 0; s < students; s++) for (a = 0; a < assignments; a++) for (t = 1; t <= 2; t++) {
      printf "s%d,a%d,%d,2027-%02d-15T12:00:00Z,%d\n", s, a, t, 1 + (s + a * t) % 12, 100 - (s * t + a) % 40
    }
  }' > rows.csv

  "$PROGRAM" update "$folder" -s rows.csv -m rows.csv > printed
  tr -d , < printed | grep -qx "Wrote $1 notes:"
  "$PROGRAM" update "$folder" -s rows.csv -m rows.csv > printed
  grep -qx "Nobody's standing changed." printed
  "$PROGRAM" show "$folder" s0 > printed
  grep -qF "You have spent $3 of your $3 free days" printed

  # Every day is worth spending here, so each student has spent exactly their allowance.
  "$PROGRAM" grades "$folder" > printed
  awk -F, -v students="$1" -v days="$3" '
    NR > 1 { spent = 0; for (at = 6; at <= NF; at += 2) spent += $at; if (spent == days) right++ }
    END { exit right != students }' printed
}

# Takes the numbers of students and assignments of a course that's been tried. However much there is
# to tell, all of it is told.
try_reports() {
  folder="course-$1"
  sed 's/^s/x/; 1s/^x/s/' rows.csv > wrong.csv
  code=0
  "$PROGRAM" update "$folder" -s wrong.csv -m ./wrong.csv 2> printed || code=$?
  [ "$code" = 1 ]
  [ "$(grep -c 'the course has no student' printed)" = $(($1 * $2 * 2)) ]

  # Those with odd numbers leave, and every mark changes.
  sed 's/, "s[0-9]*[13579]"//g' "$folder/course.json" > course.json
  mv course.json "$folder"
  sed '2,$s/[0-9]*$/50/' rows.csv > remarked.csv
  "$PROGRAM" update "$folder" -s rows.csv -m remarked.csv > printed
  [ "$(grep -c '^Corrected ' printed)" = $(($1 * $2)) ]
  for start in 'Left out ' 'Skipped ' '  notes/002/'; do
    [ "$(grep -c "^$start" printed)" = $(($1 / 2)) ]
  done
}

# Takes the numbers of students, assignments and free days of a course that's just been tried. In a
# copy of it, a0 is missing, a1 is waiting and the rest is marked.
try_date() {
  folder="dated-$1"
  mkdir "$folder"
  sed 's/2026-12-20/2025-06-20/g' "course-$1/course.json" > "$folder/course.json"
  sed '/,a0,/d; /,a1,/s/[0-9]*$//' rows.csv > dated.csv
  "$PROGRAM" update "$folder" --as-of "2027-12-31 23:59" -s dated.csv -m dated.csv > printed
  tr -d , < printed | grep -qx "Wrote $1 notes:"
  "$PROGRAM" show "$folder" s0 > printed
  grep -qF "You have $3 days waiting" printed

  "$PROGRAM" grades "$folder" > printed
  awk -F, -v students="$1" -v assignments="$2" -v days="$3" '
    BEGIN { for (a = 0; a < assignments; a++) whole += 10000 - a }
    $5 == sprintf("%.2f", 100 - 999900 / whole) && $6 == days && $7 == "0.00" && $9 == "" { right++ }
    END { exit right != students }' printed
}

# Takes the numbers of students and assignments of a course that's just been tried. In a copy of it,
# everyone is in one section, whose extensions give back all 5 free days.
try_section() {
  folder="section-$1"
  cp -R "course-$1" "$folder"
  sed 's/"students": \(\[[^]]*\]\)/&, "sections": {"all": \1}/' "course-$1/course.json" > "$folder/course.json"
  awk -v assignments="$2" 'BEGIN {
    print "student,assignment,until"
    for (a = 0; a < assignments; a++) printf "section:all,a%d,2027-12-31 23:59\n", a
  }' > section.csv

  "$PROGRAM" update "$folder" -e section.csv > printed
  tr -d , < printed | grep -qx "Read $(($1 * $2)) new records."
  "$PROGRAM" grades "$folder" > printed
  [ "$(cut -d, -f3 printed | grep -cx 5)" = "$1" ]

  # Everyone gets a shorter extension of their own too, in the same file.
  cp section.csv term.csv
  awk -F, 'NR > 1 && $3 == 1 { printf "%s,%s,2026-12-21 23:59\n", $1, $2 }' rows.csv >> term.csv
  "$PROGRAM" update "$folder" -e term.csv > printed
  [ "$(grep -c ' still has an extension .* to 2027-12-31 23:59.$' printed)" = $(($1 * $2)) ]
  grep -qx "Nobody's standing changed." printed

  sed 's/2027-12-31/2026-12-20/' section.csv > withdrawn.csv
  "$PROGRAM" update "$folder" -e withdrawn.csv > printed
  [ "$(grep -c '^Corrected .* to none.$' printed)" = $(($1 * $2)) ]

  sed 's/2027-12-31/2026-12-19/' section.csv > early.csv
  code=0
  "$PROGRAM" update "$folder" -e early.csv 2> printed || code=$?
  [ "$code" = 1 ]
  [ "$(grep -c 'is before' printed)" = "$2" ]
}

try_course 2000 30 5
try_date 2000 30 5
try_section 2000 30
try_reports 2000 30
try_course 10 20 366
try_date 10 20 366
