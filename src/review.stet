// Reallocates one student's days, and compares the outcome with their saved standing.
import ./allocation { Allocation }
import ./course { Course, Days }
import ./gradebook { Place, Standing, Student }
import ./scoring { Work }

pub data Review {
  works: List<Work>,
  previous: List<Days>,
  allocation: Allocation,
  before: Standing,
  now: Standing,
}

pub fn Review.has_changed(self) -> Bool { @now != @before }

pub fn review(course: Course, student: Student) -> Review {
  works = student.works(course)
  before = student.standing else Standing { days_left: course.free_days }
  previous = course.assignments.map(assignment => before.days_on(assignment.name))
  chosen = allocation.reallocate(works, course.free_days, previous)
  Review { now: standing(course, works, chosen), works, previous, allocation: chosen, before }
}

fn standing(course: Course, works: [Work], chosen: Allocation) -> Standing {
  var places = Map<Text, Place>()
  for at, work in works {
    if work.attempts.is_empty() { continue }
    days = chosen.plan[at]
    places[course.assignments[at].name] = Place { days, score: work.score(days) }
  }

  Standing {
    places,
    days_left: course.free_days - chosen.plan.sum(),
    total: chosen.total.percent(),
  }
}
