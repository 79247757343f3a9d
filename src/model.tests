// A slow, plain model of one student's term, written from SPEC.md, NOTES.md and README.md. It
// imports nothing from the program, and has to stay that way.
//
// A time is a number of half days. A mark is in hundredths of a percent, and a score in hundredths
// of those.

pub data Task {
  name: Text,
  due: Int,
  weight: Int,  // 0 to 3
  cap: Int? = none,
  penalties: List<Int>? = none,
  can_drop: Bool = true,
}

pub data Rules {
  allowance: Int,
  penalties: List<Int>,
  drops: Bool,
  tasks: List<Task>,
  as_of: Int? = none,
}

pub data Try { time: Int, mark: Int? }

pub data Record { tries: Map<Int, Try> = Map(), extension: Int? = none }

// One student's record for one task, under the course's rules.
pub data Piece {
  task: Task,
  record: Record,
  earlier_extension: Int?,  // The one that they had before this run.
  cap: Int,
  penalties: List<Int>,
  can_drop: Bool,
  allowance: Int,
  as_of: Int?,
}

// The days for each task, in order.
pub type Plan = List<Int>

// Totals are multiplied by this, which any sum of four weights divides.
const total_scale = 27_720

pub fn pieces_of(
  rules: Rules,
  records: Map<Text, Record>,
  earlier: Map<Text, Record>,
) -> List<Piece> {
  rules.tasks.map(task => Piece {
    task,
    record: records.get(task.name) else Record {},
    earlier_extension: earlier.get(task.name)?.extension,
    cap: task.cap else rules.allowance,
    penalties: task.penalties else rules.penalties,
    can_drop: rules.drops and task.can_drop,
    allowance: rules.allowance,
    as_of: rules.as_of,
  })
}

pub fn Piece.deadline(self) -> Int { max(@task.due, @record.extension else 0) }

pub fn Piece.is_extended(self) -> Bool { @deadline() > @task.due }

fn Piece.is_newly_extended(self) -> Bool { @deadline() > max(@task.due, @earlier_extension else 0) }

pub fn Piece.marked(self) -> List<Try> {
  @record.tries.values().filter(one => one.mark is not none)
}

pub fn Piece.days_late(self, one: Try) -> Int {
  var days = 0
  while @deadline() + 2 * days < one.time { days += 1 }
  days
}

pub fn Piece.most_days_late(self) -> Int { @marked().map(one => @days_late(one)).max() else 0 }

pub fn Piece.is_waiting(self) -> Bool {
  @as_of is not none and @record.tries.size > 0 and @marked().is_empty()
}

pub fn Piece.is_missing(self) -> Bool {
  time = @as_of else return false
  @record.tries.size == 0 and @days_late(Try { time, mark: none }) > min(@cap, @allowance)
}

pub fn Piece.is_open(self) -> Bool {
  @as_of is not none and @record.tries.size == 0 and not @is_missing()
}

pub fn Piece.counts(self) -> Bool { @as_of is none or not @marked().is_empty() or @is_missing() }

// In hundredths of a percent, with a half rounded up.
pub fn counted(pieces: [Piece]) -> Int {
  part = pieces.filter(piece => piece.counts()).sum(piece => piece.task.weight)
  (part * 20_000 / pieces.sum(piece => piece.task.weight) + 1) / 2
}

// A day is waiting if it's within the limits, isn't held, and would cover an unmarked attempt.
pub fn days_waiting(pieces: [Piece], plan: Plan) -> Int {
  var found = 0
  for at, piece in pieces {
    for day in plan[at] + 1..=min(piece.cap, piece.allowance) {
      if piece.record.tries.any((_, one) => one.mark is none and piece.days_late(one) >= day) {
        found += 1
      }
    }
  }

  found
}

// The percentage of its mark that an attempt loses.
pub fn Piece.loss(self, one: Try, days: Int) -> Int {
  var lost = 0
  for step, penalty in @penalties {
    if @days_late(one) - days > step { lost = penalty }
  }

  lost
}

pub fn Piece.score_of(self, one: Try, days: Int) -> Int {
  (one.mark else 0) * (100 - @loss(one, days))
}

pub fn Piece.score(self, days: Int) -> Int {
  @marked().map(one => @score_of(one, days)).max() else 0
}

// Whether each day covers a late day, and after a new extension, one that the best score needs.
pub fn Piece.can_hold(self, days: Int) -> Bool {
  if days == 0 { return true }
  if days > @cap or days > @most_days_late() { return false }
  not @is_newly_extended()
    or @marked().all(one => @days_late(one) >= days or @score_of(one, days) < @score(days))
}

// As many of the days as can stay.
pub fn Piece.keeps(self, days: Int) -> Int {
  if @can_hold(days) { days } else { @keeps(days - 1) }
}

pub fn kept(pieces: [Piece], plan: Plan) -> Plan {
  List.filled_by(pieces.size, at => pieces[at].keeps(plan[at]))
}

// This is none if no weight is left.
pub fn total_without(pieces: [Piece], plan: Plan, dropped: Int?) -> Int? {
  var sum = 0, weight = 0
  for at, piece in pieces {
    if dropped == at or not piece.counts() { continue }
    sum += piece.task.weight * piece.score(plan[at])
    weight += piece.task.weight
  }

  if weight == 0 { none } else { sum * total_scale / weight }
}

pub fn has_total(pieces: [Piece]) -> Bool {
  pieces.any(piece => piece.counts() and piece.task.weight > 0)
}

// With no total this is 0, since all plans tie, and a standing doesn't tell the two apart.
pub fn total(pieces: [Piece], plan: Plan) -> Int {
  if not has_total(pieces) { return 0 }
  var best = total_without(pieces, plan, none) else panic("some weight counts")
  for at, piece in pieces {
    if piece.can_drop { best = max(best, total_without(pieces, plan, at) else 0) }
  }

  best
}

// These two give hundredths of a percent, with a half rounded up.
pub fn rounded_score(score: Int) -> Int { (score + 50) / 100 }

pub fn rounded_total(scaled: Int) -> Int { rounded_score(scaled / total_scale) }

// Every plan within the allowance and the caps, whether or not its days have anything to cover.
pub fn every_plan(pieces: [Piece], allowance: Int) -> List<Plan> {
  var plans: List<Plan> = [[]]
  for piece in pieces {
    plans = plans.flat_map(plan => {
      List.filled_by(min(piece.cap, allowance - plan.sum()) + 1, days => plan + [days])
    })
  }

  plans
}

pub data Standing {
  allowance: Int,
  days: Map<Text, Int> = Map(),  // Only marked work is in these two.
  scores: Map<Text, Int> = Map(),
  total: Int = 0,  // This is rounded.
  missing: Set<Text> = Set(),
}

pub fn standing(pieces: [Piece], allowance: Int, plan: Plan) -> Standing {
  var found = Standing { allowance, total: rounded_total(total(pieces, plan)) }
  for at, piece in pieces {
    if piece.is_missing() { found.missing.add(piece.task.name) }
    if piece.marked().is_empty() { continue }
    found.days[piece.task.name] = plan[at]
    found.scores[piece.task.name] = piece.score(plan[at])
  }

  found
}

pub fn Standing.plan(self, pieces: [Piece]) -> Plan {
  pieces.map(piece => @days.get(piece.task.name) else 0)
}
