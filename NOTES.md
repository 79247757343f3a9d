# Notes

## Open questions about the spec
SPEC.md is a brief, so these are decisions that the owner may want to change.

1. **Which score is "the lowest" when weights differ?** The one whose removal leaves the highest
   total. With equal weights that's the lowest. Always dropping the lowest percentage would let a
   better mark, or an extension, lower a student's total.
2. **Which resubmission counts?** The best marked attempt after its penalty, and not the latest, so
   resubmitting never costs anything.
3. **What is the total in the middle of term?** The credit earned so far out of the whole course.
   Work with no mark counts as 0, whether it's missing or not yet due, and can be the dropped score.
4. **What is a student's "standing"?** Their total, each assignment's score, where their days sit
   and how many are left. So a new mark brings a note even if no day moves, and a submission with
   no mark doesn't.
5. **What if a tie says "leave the days" and an extension says "give them back"?** The extension
   wins.

## Rules that must always hold
1. I never spend more whole days than my allowance, or than an assignment's cap.
2. No other way to place my days gives me a higher total, so moving them never leaves me worse off
   than keeping them where they were.
3. If moving my days gains nothing, they stay where they were.
4. An approved extension never uses up one of my free days.
5. I get a note when my standing changes, and only then. It says nothing about anyone else.
6. A run that's refused or cut short never loses a record or a note, and never saves half its input.
