import ./samples { work }

// The scores for 0 to 6 free days, in percent.
fn scores(given: Work) -> List<F64> {
  List.filled_by(7, days => F64(given.score(days)) / 1_000_000.0)
}

test "each free day moves work back one penalty step, and the last step covers anything later" {
  expect scores(work(1, [(80, 5)])) == [0.0, 0.0, 40.0, 60.0, 72.0, 80.0, 80.0]
  expect scores(Work { ..work(1, [(80, 4)]), penalties: [10, 50] })
    == [40.0, 40.0, 40.0, 72.0, 80.0, 80.0, 80.0]
}

test "work with no mark scores nothing and holds no days" {
  expect work(1, []).score(3) == 0
  expect work(1, []).days_held(3) == 0
}

test "a resubmission counts once enough days make it the better attempt" {
  resubmitted = work(1, [(70, 0), (90, 3)])
  expect scores(resubmitted) == [70.0, 70.0, 81.0, 90.0, 90.0, 90.0, 90.0]
  expect resubmitted.counted_attempt(1)?.number == 1
  expect resubmitted.counted_attempt(2)?.number == 2
}

test "of two equal attempts, the less late one counts" {
  expect work(1, [(90, 2), (90, 1)]).counted_attempt(2)?.number == 2
}

test "days go back when there's no lateness for them to cover" {
  expect work(1, [(80, 2)]).days_held(5) == 2
  expect work(1, [(80, 2)]).days_held(1) == 1
}

test "days that an extension replaces don't stay behind on a worse attempt" {
  resubmitted = work(1, [(90, 0), (60, 3)])
  expect resubmitted.days_held(2) == 2
  expect Work { ..resubmitted, is_newly_extended: true }.days_held(2) == 0
}
