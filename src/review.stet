// Reallocates one student's days, and compares the outcome with their saved standing.
import ./allocation { Allocation, only_covers_lateness, reaches, within_limits }
import ./course { Course, Days }
import ./coursework
import ./gradebook { Place, Standing, Student }
import ./scoring { Work }
import ./times { WallTime }
import ./totals { gives, never_beats }

pub data Review {
  as_of: WallTime?,
  works: List<Work>,
  previous: List<Days>,
  allocation: Allocation,
  before: Standing,
  now: Standing,
}

// The days that a standing has on each of the course's assignments, in order.
spec fn plan_of(course: Course, standing: Standing) -> [Days] {
  course.assignments.map(assignment => standing.places.get(assignment.name)?.days else 0)
}

// Whether marked work has its days and its score there, and other work has no place.
spec fn is_place_of(place: Place?, work: Work, days: Int) -> Bool {
  found = place else return work.attempts.size == 0
  work.attempts.size > 0 and found.days == days and found.score == scoring.best_score(work, days)
}

// Whether the standing shows this plan and total, and no other days or scores.
spec fn shows(standing: Standing, course: Course, works: [Work], chosen: Allocation) -> Bool {
  works.size == course.assignments.size
    and chosen.plan.size == works.size
    and standing.days_left == course.free_days - chosen.plan.sum()
    and standing.total == (chosen.total.percent() else 0)
    and standing.has_total == (chosen.total.weight > 0)
    and (every name, _ in standing.places {
      any listed in course.assignments { listed.name == name }
    })
    and every at, assignment in course.assignments {
      is_place_of(standing.places.get(assignment.name), works[at], chosen.plan[at])
    }
}

// Going between a total of 0 and none isn't a change of standing.
pub spec fn is_same(now: Standing, before: Standing) -> Bool {
  now.places == before.places
    and now.days_left == before.days_left
    and now.total == before.total
    and now.missing == before.missing
}

pub fn Review.has_changed(self) -> Bool {
  claim result == not is_same(@now, @before)

  Standing { ..@now, has_total: @before.has_total } != @before
}

// `earlier` is the student as they were before this run's rows were read.
pub fn review(course: Course, student: Student, earlier: Student, as_of: WallTime?) -> Review {
  // It starts from the student's own records and saved days. A new student has spent none.
  claim coursework.are_works_of(result.works, student, earlier, course, as_of)
  claim result.as_of == as_of
  claim result.before
    == (student.standing else Standing { days_left: course.free_days, has_total: as_of is none })
  claim result.previous == plan_of(course, result.before)

  // The new standing is the answer for those.
  claim result.allocation == allocation.reallocate(result.works, course.free_days, result.previous)
  claim shows(result.now, course, result.works, result.allocation)
  claim coursework.are_missing(result.now.missing, student, course, as_of)

  // So SPEC.md's rules hold from the one standing to the other.
  spec days_before = plan_of(course, result.before)
  spec days_now = plan_of(course, result.now)
  spec total = result.allocation.total
  claim within_limits(result.works, course.free_days, days_now)
  claim only_covers_lateness(result.works, days_now)
  claim gives(result.works, days_now, total)
  claim every other: List<Days> {
    if within_limits(result.works, course.free_days, other) {
      never_beats(result.works, other, total)
    }
  }

  claim if within_limits(result.works, course.free_days, days_before) {
    never_beats(result.works, days_before, total)
      and if only_covers_lateness(result.works, days_before)
          and reaches(result.works, days_before, total) {
            days_now == days_before
          }
  }

  // Work that's open or waiting holds no days, is never dropped, and adds nothing to the total.
  claim every at, assignment in course.assignments {
    if not coursework.is_counted(student.entry(assignment.name), course, assignment, as_of) {
      days_now[at] == 0 and total.dropped != at and result.works[at].weight == 0
    }
  }

  works = coursework.works(student, earlier, course, as_of)
  before = student.standing else Standing { days_left: course.free_days, has_total: as_of is none }
  previous = course.assignments.map(assignment => before.days_on(assignment.name))
  chosen = allocation.reallocate(works, course.free_days, previous)
  Review {
    now: standing(course, works, chosen, coursework.missing(student, course, as_of)),
    as_of,
    works,
    previous,
    allocation: chosen,
    before,
  }
}

fn standing(
  course: Course,
  works: [Work],
  chosen: Allocation,
  take missing: Set<Text>,
) -> Standing {
  proved require works.size == course.assignments.size and only_covers_lateness(works, chosen.plan)
  claim shows(result, course, works, chosen)
  claim plan_of(course, result) == chosen.plan
  claim identical(result.missing, old missing)

  var places = Map<Text, Place>()
  for at, work in works {
    invariant every name, _ in places {
      any done in 0..at { course.assignments[done].name == name }
    }

    invariant every done in 0..at {
      is_place_of(places.get(course.assignments[done].name), works[done], chosen.plan[done])
    }

    if work.attempts.is_empty() { continue }
    days = chosen.plan[at]
    places[course.assignments[at].name] = Place { days, score: work.score(days) }
  }

  total = chosen.total.percent()
  Standing {
    places,
    days_left: course.free_days - chosen.plan.sum(),
    total: total else 0,
    has_total: total is not none,
    missing,
  }
}

// Once all of a student's work is marked or missing, the date makes no difference to their total.
pub proof fn a_finished_term_needs_no_date(
  course: Course,
  student: Student,
  earlier: Student,
  date: WallTime,
) {
  require every assignment in course.assignments {
    coursework.is_counted(student.entry(assignment.name), course, assignment, date)
  }

  claim if review(course, student, earlier, date) returns dated {
    if review(course, student, earlier, none) returns undated {
      dated.allocation == undated.allocation
        and dated.now.shown_total() == undated.now.shown_total()
    }
  }

  prove coursework.works(student, earlier, course, date)
    == coursework.works(student, earlier, course, none)
}
