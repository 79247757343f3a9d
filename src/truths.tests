// Works out from the model what a note could truthfully tell one student. Each reason is offered
// when what it says is so, and not when the program would choose it.
import ./model { Piece, Plan, Record, Standing, Try }
import ./terms

// The true ways to put one part of a note. If "" is one of them, that part may be left out.
pub type Part = List<Text>

// What's known of one student after a run. It has nothing about anyone else.
pub data Facts {
  student: Text,
  pieces: List<Piece>,
  plan: Plan,
  dropped: Int?,
  before: Standing,
  now: Standing,
  was_late: Map<Text, Int>,  // The most days late with each task, at the student's previous run.
  had_total: Bool,
}

// Fails unless the text is made of one choice from each part, in order, and nothing else.
pub fn check_text(text: Str, parts: [Part]) {
  var rest = text
  for choices in parts {
    found = choices.filter(choice => rest.starts_with(choice)).max_by(choice => choice.size) else {
      panic("expected one of {choices}, but the rest of the text is:\n{rest}")
    }

    rest = rest[found.size..]
  }

  expect rest == ""
}

fn count(number: Int, noun: Str) -> Text { "{number} {noun}{if number == 1 { "" } else { "s" }}" }

fn percent(hundredths: Int) -> Text {
  "{terms.decimal(hundredths).trim_suffix("0").trim_suffix(".0")}%"
}

fn shown(score: Int) -> Text { percent(model.rounded_score(score)) }

fn only_if(is_true: Bool, line: Str) -> Part {
  if is_true { [line] } else { [] }
}

fn exactly_if(is_true: Bool, line: Str) -> Part {
  [if is_true { line } else { "" }]
}

fn Facts.days_left(self) -> Int { @now.allowance - @plan.sum() }

fn Facts.total(self) -> Int { model.total(@pieces, @plan) }

pub fn Facts.note(self) -> List<Part> { @summary() + @changes() + @details() }

pub fn Facts.statement(self) -> List<Part> { @summary() + @details() }

fn Facts.summary(self) -> List<Part> {
  [
    ["CS 101: late days for {@student}\n\n"],
    ["You have spent {@plan.sum()} of your {count(@now.allowance, "free day")}, "],
    ["and have {@days_left()} left.\n"],
  ] + @total_lines()
}

fn Facts.total_lines(self) -> List<Part> {
  date = @pieces[0].as_of else return [
    ["Your total so far is {percent(@now.total)} of the whole course. "],
    ["Work with no mark counts as 0.\n"],
  ]

  (has_total, waiting) = (model.has_total(@pieces), model.days_waiting(@pieces, @plan))
  [
    ["As of {terms.time_text(date)}, "],
    only_if(has_total, "your total is {percent(@now.total)}.\n")
      + only_if(not has_total, "you have no total yet.\n"),
    ["So far, {percent(model.counted(@pieces))} of the course is counted.\n"],
    exactly_if(
      waiting > 0,
      "You have {count(waiting, "day")} waiting, for late work that has no mark yet. ",
    ),
    exactly_if(waiting > 0, "Such days aren't spent or reserved.\n"),
  ]
}

fn Facts.changes(self) -> List<Part> {
  var parts: List<Part> = [["\nWhat changed\n"]]
  for at, piece in @pieces {
    name = piece.task.name
    was_missing = @before.missing.has(name)
    parts.push(exactly_if(piece.is_missing() and not was_missing, "  {name} is now missing.\n"))
    parts.push(
      exactly_if(was_missing and not piece.is_missing(), "  {name} is no longer missing.\n")
    )

    score = @now.scores.get(name) else continue
    parts.push(
      if @before.scores.get(name) is some(was) {
        (from, to) = (shown(was), shown(score))
        only_if(was == score, "")
          + only_if(from != to, "  {name} went from {from} to {to}.\n")
          + only_if(
            was != score and from == to,
            "  {name} changed a little, and still rounds to {to}.\n",
          )
      } else {
        ["  {name} has been marked.\n"]
      }
    )

    parts.push(@moves(at))
  }

  allowances = "{count(@before.allowance, "day")} to {@now.allowance}"
  (from, to) = (percent(@before.total), percent(@now.total))
  has_total = model.has_total(@pieces)
  parts + [
    exactly_if(@before.allowance != @now.allowance, "  Your allowance went from {allowances}.\n"),
    exactly_if(@had_total and has_total and from != to, "  Your total went from {from} to {to}.\n"),
    exactly_if(not @had_total and has_total, "  You now have a total, of {to}.\n"),
    exactly_if(@had_total and not has_total, "  Your total was {from}, and now you have none.\n"),
    @unmoved_total(),
  ]
}

// The lines have to account for every day that came or went.
fn Facts.moves(self, at: Int) -> Part {
  (name, previous, days) = (@pieces[at].task.name, @before.plan(@pieces)[at], @plan[at])
  if days > previous { return ["  {name} took {count(days - previous, "day")}.\n"] }
  @ways_down(at, previous)
}

fn Facts.ways_down(self, at: Int, from: Int) -> Part {
  if from == @plan[at] { return [""] }
  var ways = Part()
  for to in @plan[at]..from {
    for reason in @reasons_to_lose(at, from, to) {
      ways.append(@ways_down(at, to).map(rest => "  {@pieces[at].task.name} {reason}.\n{rest}"))
    }
  }

  ways
}

fn Facts.reasons_to_lose(self, at: Int, from: Int, to: Int) -> Part {
  (piece, previous) = (@pieces[at], @before.plan(@pieces))
  (back, up) = ("gave back {count(from - to, "day")}", "gave up {count(from - to, "day")}")
  is_less_late = piece.most_days_late() == to and to < @was_late[piece.task.name]

  // Only something that has changed can be the cause of a change.
  unchanged = Record { ..piece.record, extension: piece.earlier_extension }
  is_excused = Piece { ..piece, record: unchanged }.most_days_late() > to
  went_elsewhere = List.filled_by(@plan.size, other => @plan[other] > previous[other]).has(true)
  has_gained = @total() > model.total(@pieces, model.kept(@pieces, previous))
  is_over =
    model.kept(@pieces, previous).sum() > @now.allowance and @now.allowance < @before.allowance

  only_if(to == piece.cap, "{back}, as it can now take at most {to}")
    + only_if(is_less_late and is_excused, "{back}, as your extension leaves less to cover")
    + only_if(is_less_late and not is_excused, "{back}, as it's less late than was recorded")
    + only_if(
      piece.score(from) == piece.score(to) and not piece.can_hold(from),
      "{back}, which would now save nothing there",
    )
    + only_if(
      piece.can_hold(from) and went_elsewhere and has_gained,
      "{up}, to save more elsewhere",
    )
    + only_if(piece.can_hold(from) and is_over, "{up}, to make the most of a smaller allowance")
}

// A student is told what moving their days gained, unless they couldn't have stayed.
fn Facts.unmoved_total(self) -> Part {
  previous = @before.plan(@pieces)
  capped = List.filled_by(previous.size, at => min(previous[at], @pieces[at].cap))
  unmoved = model.total(@pieces, capped)
  if unmoved >= @total() or model.kept(@pieces, previous).sum() > @now.allowance { return [""] }

  rounded = model.rounded_total(unmoved)
  figure = if rounded == @now.total { "a little less" } else { percent(rounded) }
  which = if capped == previous { "days" } else { "other days" }
  ["  With your {which} left as they were, your total would be {figure}.\n"]
}

fn Facts.details(self) -> List<Part> {
  var parts: List<Part> = [["\nWhere your days are, and why\n"]]
  for at, piece in @pieces {
    days = @plan[at]
    spent = if days == 0 { "no free days" } else { count(days, "free day") }
    is_marked = not piece.marked().is_empty()
    is_undated = piece.as_of is none
    until = terms.time_text(piece.deadline())
    parts.push(["  {piece.task.name}: "])
    parts.push(
      only_if(is_marked, "{shown(piece.score(days))}, with {spent}\n")
        + only_if(is_undated and not is_marked and piece.record.tries.size > 0, "no mark yet\n")
        + only_if(is_undated and piece.record.tries.size == 0, "nothing handed in\n")
        + only_if(piece.is_waiting(), "waiting for a mark\n")
        + only_if(piece.is_missing(), "missing, so it scores 0%\n")
        + only_if(piece.is_open(), "open, due {until}\n")
    )

    lines = [exactly_if(piece.is_extended(), "Your extension to {until} uses no free days.")]
      + attempts(piece, days)
      + [
        @why_dropped(at),
        exactly_if(piece.task.weight == 0, "It has no weight in your total."),
        exactly_if(
          piece.task.weight > 0 and not piece.counts(),
          "For now, it's left out of your total.",
        ),
        @why_these_days(at),
        @why_no_more(at),
      ]

    parts.append(lines.map(choices => choices.map(line => if line == "" {
      ""
    } else {
      "    {line}\n"
    })))
  }

  parts
}

fn attempts(piece: Piece, days: Int) -> List<Part> {
  tries = piece.record.tries
  numbers = tries.keys().sorted()
  marked = numbers.filter(number => tries[number].mark is not none)

  // Of equal attempts, it's the least late that counts, and then the first.
  best = marked.filter(number => piece.score_of(tries[number], days) == piece.score(days))
  counted = if marked.size > 1 {
    best.min_by(number => piece.days_late(tries[number]))
  } else {
    none
  }

  var parts = List<Part>()
  for number in marked {
    one = tries[number]
    ending = if counted == number { " This one counts." } else { "" }
    parts.push([
      "Attempt {number} was marked {percent(one.mark else 0)}, and was {lateness(piece, one, days)}.{ending}",
    ])
  }

  for number in numbers {
    if not marked.has(number) {
      parts.push(["Attempt {number} can't use free days until it's marked."])
    }
  }

  parts
}

fn lateness(piece: Piece, one: Try, days: Int) -> Text {
  late = piece.days_late(one)
  if late == 0 { return "on time" }
  if days >= late { return "{count(late, "day")} late, all covered" }
  covered = if days == 0 { "" } else { ", {days} covered" }
  "{count(late, "day")} late{covered}, so it loses {piece.loss(one, days)}% of that"
}

fn Facts.why_dropped(self, at: Int) -> Part {
  if @dropped != at { return [""] }
  is_marked = not @pieces[at].marked().is_empty()
  only_if(not is_marked, "For now, this is your dropped score.") + only_if(
    is_marked and model.total_without(@pieces, @plan, at) == @total(),
    "This is your dropped score. Of those that can be dropped, it pulls your total down most.",
  )
}

// The total with this many days on one task, however many that would take, and the same drop.
fn Facts.total_with(self, at: Int, days: Int) -> Int {
  if not model.has_total(@pieces) { return @total() }
  var plan = copy @plan
  plan[at] = days
  model.total_without(@pieces, plan, @dropped) else panic("that drop leaves some weight")
}

fn Facts.why_these_days(self, at: Int) -> Part {
  if @plan[at] == 0 { return [""] }
  if @total_with(at, 0) < @total() {
    ["Without free days it would score {shown(@pieces[at].score(0))}."]
  } else {
    ["Free days save nothing here now. They stay until they can save something elsewhere."]
  }
}

// A penalty that costs the student something needs a reason.
fn Facts.why_no_more(self, at: Int) -> Part {
  (piece, days) = (@pieces[at], @plan[at])
  var needed = days
  while @total_with(at, needed) == @total() {
    if needed >= piece.most_days_late() { return [""] }
    needed += 1
  }

  reach = "Reaching {shown(piece.score(needed))} would take {count(needed - days, "day")} more."
  only_if(
    needed <= min(piece.cap, @now.allowance) and needed - days > @days_left(),
    "{reach} You have {@days_left()} left, and moving others wouldn't raise your total.",
  )
    + only_if(piece.cap == 0, "Free days can't be spent on it.")
    + only_if(
      needed > piece.cap and piece.cap <= @now.allowance,
      "It can take at most {count(piece.cap, "free day")}, and raising it would take more.",
    )
    + only_if(
      needed > @now.allowance,
      "Raising it would take more free days than the course gives.",
    )
}
