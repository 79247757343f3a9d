import ./samples { book_with, sample_course, work }

test "a statement explains every assignment" {
  course = sample_course()
  ann = book_with(
    """
      ann,hw1,1,2027-01-17 10:00
      ann,hw2,1,2027-02-15 10:00
      ann,hw2,2,2027-02-18 10:00
      ann,hw2,3,2027-02-19 10:00
      ann,project,1,2027-04-20 09:00
      """,
    "ann,hw1,1,80\nann,hw2,1,50\nann,hw2,2,95\nann,project,1,90",
    "ann,project,2027-04-18 17:00",
  ).student("ann")

  expect statement(course, "ann", ann, review.review(course, ann, Student {}, as_of: none)) == """
    CS 101: late days for ann

    You have spent 5 of your 5 free days, and have 0 left.
    Your total so far is 85.5% of the whole course. Work with no mark counts as 0.

    Where your days are, and why
      hw1: 72%, with 1 free day
        Attempt 1 was marked 80%, and was 2 days late, 1 covered, so it loses 10% of that.
        Without free days it would score 60%.
        Reaching 80% would take 1 day more. You have 0 left, and moving others wouldn't raise your total.
      hw2: 85.5%, with 2 free days
        Attempt 1 was marked 50%, and was on time.
        Attempt 2 was marked 95%, and was 3 days late, 2 covered, so it loses 10% of that. This one counts.
        Attempt 3 can't use free days until it's marked.
        Without free days it would score 50%.
        It can take at most 2 free days, and raising it would take more.
      hw3: nothing handed in
        For now, this is your dropped score.
      project: 90%, with 2 free days
        Your extension to 2027-04-18 17:00 uses no free days.
        Attempt 1 was marked 90%, and was 2 days late, all covered.
        Without free days it would score 67.5%.

    """
}

test "a dropped score isn't called the worst when one that can't be dropped is worse" {
  course = sample_course()
  ann = book_with(
    ["hw1", "hw2", "hw3", "project"].map(name => "ann,{name},1,2027-01-01 10:00").join("\n"),
    "ann,hw1,1,45\nann,hw2,1,100\nann,hw3,1,100\nann,project,1,20",
  ).student("ann")

  expect details(course, ann, review.review(course, ann, Student {}, as_of: none)).lines()[1..4]
    == [
      "  hw1: 45%, with no free days",
      "    Attempt 1 was marked 45%, and was on time.",
      "    This is your dropped score. Of those that can be dropped, it pulls your total down most.",
    ]
}

test "days that save nothing aren't said to" {
  expect why_these_days(work(1, [(80, 2)]), 2, counts: false).contains("save nothing")
  expect why_these_days(work(1, [(90, 0), (80, 2)]), 2, counts: true).contains("save nothing")
}

test "a penalty that remains has its reason" {
  expect why_no_more(work(1, [(80, 5)]), 0, 5, 1)
    == "Reaching 40% would take 2 days more. You have 1 left, and moving others wouldn't raise your total."
  expect why_no_more(work(1, [(80, 30)]), 0, 5, 5)
    == "Raising it would take more free days than the course gives."
  expect why_no_more(Work { ..work(1, [(80, 1)]), cap: 0 }, 0, 5, 5)
    == "Free days can't be spent on it."
  expect why_no_more(work(1, [(90, 0), (80, 2)]), 0, 5, 5) is none
}
