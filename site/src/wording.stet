// How the page says times, lengths and clashes.
import locale
import unicode
import ./rules/begun { Move }
import ./rules/clashes { Clash }
import ./rules/days_off { Stretch }
import ./rules/hazards { Hazard }
import ./rules/hours { Hours }
import ./rules/paintings { Painting }
import ./rules/plan { Plan, StepRef }
import ./rules/push { NoRoom }
import ./rules/refits { Refit }
import ./rules/remedies { Remedy }
import ./rules/slots { Span }
import ./rules/steps { Step }

// Such as "9 am", "noon" or "2:30 pm".
pub fn time(slot: Int) -> Text {
  time_of_day = slots.time_of(slot)
  if time_of_day == 0 { return "midnight" }
  if time_of_day == 24 { return "noon" }
  minutes = if time_of_day % 2 == 1 { ":30" } else { "" }
  half = if time_of_day < 24 { "am" } else { "pm" }
  "{clock_hour(slot)}{minutes} {half}"
}

// The number that the hour hand has reached.
pub fn clock_hour(slot: Int) -> Int { (slots.time_of(slot) / slots.per_hour + 11) % 12 + 1 }

pub fn weekday(day: Int) -> Text { locale.date(slots.date_of(day), :short_weekday) }

pub fn month_and_day(day: Int) -> Text { locale.date(slots.date_of(day), :month_and_day) }

// The year that a date has to give, which is any but the present one.
pub fn other_year(day: Int, today: Int) -> Int? {
  year = slots.date_of(day).year
  if year == slots.date_of(today).year { none } else { year }
}

// Such as "Tue Mar 2" or "Sun Mar 5, 2028".
fn date(day: Int, today: Int) -> Text {
  year = if other_year(day, today) is some(other) { ", {other}" } else { "" }
  "{weekday(day)} {month_and_day(day)}{year}"
}

// Such as "Tue Mar 2, 9 am" or "Sun Mar 5, 2028, 2 pm".
pub fn moment(slot: Int, today: Int) -> Text { "{date(slots.day_of(slot), today)}, {time(slot)}" }

// Such as "Thu Mar 11" or "Mon Mar 15 to Fri Mar 26".
pub fn dates(stretch: Stretch, today: Int) -> Text {
  first = date(stretch.first, today)
  if stretch.last == stretch.first { first } else { "{first} to {date(stretch.last, today)}" }
}

pub fn period(span: Span, today: Int) -> Text {
  is_one_day = slots.day_of(span.from) == slots.day_of(span.to - 1)
  "{moment(span.from, today)} to {if is_one_day { time(span.to) } else { moment(span.to, today) }}"
}

// A count of slots, such as "1½ hours" or "2 days 3 hours".
pub fn length(count: Int) -> Text {
  days = (count / slots.per_day).with_noun("day", "days")
  rest = count % slots.per_day
  if count < slots.per_day {
    in_hours(rest)
  } else if rest == 0 {
    days
  } else {
    "{days} {in_hours(rest)}"
  }
}

fn in_hours(count: Int) -> Text {
  if count == 1 { return "½ hour" }
  whole = count / slots.per_hour
  if count % slots.per_hour == 1 { "{whole}½ hours" } else { whole.with_noun("hour", "hours") }
}

// Such as "Sanding the portrait".
pub fn job(plan: Plan, ref: StepRef) -> Text {
  capitalized("{plan.step(ref).name} {plan.paintings[ref.painting].nickname}")
}

pub fn summary(step: Step, today: Int) -> Text {
  handwork = "{period(step.handwork(), today)} · {step.place.label}"
  if step.wait == 0 { handwork } else { "{handwork} · Dry by {moment(step.dry_at(), today)}" }
}

pub fn sentence(plan: Plan, clash: Clash) -> Text {
  match clash.trouble {
    :endangers(hazard, victim) =>
      "{job(plan, clash.cause)} {threat(plan, hazard, victim, clash.span)}."
    :late => {
      painting = capitalized(plan.paintings[clash.cause.painting].nickname)
      "{painting} won’t be ready until {length(clash.span.to - clash.span.from)} after its owner comes for it."
    }
  }
}

fn threat(plan: Plan, hazard: Hazard, victim: StepRef, span: Span) -> Text {
  painting = plan.paintings[victim.painting].nickname
  step = plan.step(victim)
  doing = "{uncapitalized(step.name)} {painting}"
  match hazard {
    :dust => "raises dust while {painting} is tacky"
    :damp => "dampens the air while {painting} is tacky"
    :hands => "needs your hands while you’re still {doing}"
    :flat_table if span.from < step.work_ends() => "needs the flat table while you’re {doing} on it"
    :flat_table => "needs the flat table while {painting} is drying on it"
  }
}

pub fn offer(plan: Plan, clash: Clash, remedy: Remedy, today: Int) -> Text {
  match remedy {
    :move(ref, start) => "Move {name_in(plan, clash, ref)} to {moment(start, today)}"
    :relocate(ref, place) => "Do the {name_in(plan, clash, ref)} in the {place.room.label}"
  }
}

pub fn refit_offer(plan: Plan, refit: Refit, today: Int) -> Text {
  painting = plan.paintings[refit.painting].nickname
  promise = refit.promise else return "Refit {painting}"
  "Promise {painting} for {moment(promise, today)}"
}

// A step's name, with its painting's if the clash's other step is called the same.
fn name_in(plan: Plan, clash: Clash, ref: StepRef) -> Text {
  name = uncapitalized(plan.step(ref).name)
  has_namesake = clash.steps().any(
    other => other != ref and unicode.name_key(plan.step(other).name) == unicode.name_key(name)
  )
  if has_namesake { "{name} of {plan.paintings[ref.painting].nickname}" } else { name }
}

pub fn move_made(before: Plan, after: Plan, ref: StepRef, today: Int) -> Text {
  "{job(after, ref)} now starts {moment(after.step(ref).start, today)}.{push_note(before, after, ref)}"
}

// A sentence to add to another, or nothing if no step was pushed.
pub fn push_note(before: Plan, after: Plan, ref: StepRef) -> Text {
  pushed = before.refs().count(other => other != ref and after.step(other) != before.step(other))
  if pushed == 0 {
    ""
  } else {
    " That pushes {pushed.with_noun("later step", "later steps")} along."
  }
}

pub fn would_move(move: Move, today: Int) -> Text {
  "{capitalized(move.name)} would move from {moment(move.from, today)} to {moment(move.to, today)}."
}

pub fn booked(plan: Plan, ref: StepRef, today: Int) -> Text {
  "{job(plan, ref)} is booked for {period(plan.step(ref).handwork(), today)}."
}

pub fn taken_in(painting: Painting, today: Int) -> Text {
  welcome = "“{painting.title}” has come into the studio."
  if painting.steps.is_empty() { return welcome }
  ready = moment(paintings.ready_at(painting.steps), today)
  "{welcome} It will be ready by {ready}, with {painting.steps.size.with_noun("step", "steps")} fitted in."
}

// `were` has the painting's steps in the order that they now have, with the starts that they had.
pub fn fit_made(were: [Step], painting: Painting, today: Int) -> Text {
  var moved = 0
  for i, step in painting.steps {
    if step.start != were[i].start { moved += 1 }
  }

  ready = moment(paintings.ready_at(painting.steps), today)
  count = if moved == 0 { "no steps" } else { moved.with_noun("step", "steps") }
  "{capitalized(painting.nickname)} will be ready by {ready}, and {count} moved."
}

pub fn hours_changed(before: Plan, after: Plan) -> Text {
  moved = before.refs().count(ref => after.step(ref) != before.step(ref))
  if moved == 0 { return "Your hours are changed, and nothing had to move." }
  "Your hours are changed, and {moved.with_noun("step", "steps")} moved to fit them."
}

pub fn no_room(refusal: NoRoom, week: Hours) -> Text {
  name = capitalized(refusal.step.name)
  if refusal.step.work > week.longest_shift() {
    "{name} takes {length(refusal.step.work)} in one sitting, and no working day is that long."
  } else {
    "{name} would run off the end of the calendar."
  }
}

pub fn already_begun(plan: Plan, ref: StepRef, today: Int) -> Text {
  day = date(slots.day_of(plan.step(ref).start), today)
  "{job(plan, ref)} has already begun on {day}, so that can’t be a day off."
}

pub fn capitalized(text: Str) -> Text {
  (first, rest) = split_first(text)
  unicode.upper(first) + rest
}

// A name with other capitals, such as "UV scanning", is left as it is.
pub fn uncapitalized(text: Str) -> Text {
  (first, rest) = split_first(text)
  if unicode.lower(rest) == rest { unicode.lower(first) + rest } else { text }
}

fn split_first(text: Str) -> (Str, Str) {
  for letter in text.chars {
    size = "{letter}".size
    return (text[..size], text[size..])
  }

  ("", "")
}
