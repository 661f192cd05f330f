// Lays an answer out for the operator.
import printf
import unicode
import ./answer { Answer }
import ./big_decimal { BigDecimal }
import ./job { Amount, Job, Limits }

// `full` prints the very numbers that were checked or, with a click, that the strips are about.
pub type Precision = rounded | full

const significant_digits = 6

// An opening that's short of a limit by no more than this share of itself is at that limit.
const at_limit_tolerance = 1e-12

pub fn render(job: Job, answer: Answer, alike_groups: [List<Size>], precision: Precision) -> Text {
  // The report has the verdict on this answer.
  claim result.contains(verdict(answer))

  keys = key_table(job, answer, alike_groups, precision)
  var text = "{keys}\n{strip_table(answer, precision)}\n{verdict(answer)}"
  if not answer.out_of_reach.is_empty() {
    strips = names_of("strip", answer.out_of_reach)
    text.add("Out of reach: even with every key at max, too little ink gets to {strips}.\n")
  }

  for at, group in alike_groups {
    text.add("{group_name(at)}: the data can't tell {key_names(group)} apart. ")
    text.add("Don't trust the split between them.\n")
  }

  text
}

fn group_name(at: Size) -> Text { "Alike group {at + 1}" }

fn verdict(answer: Answer) -> Text {
  claim result.starts_with(
    if not answer.improvable_keys.is_empty() {
      "NOT OPTIMAL:"
    } else if answer.clicks is none {
      "Optimal:"
    } else {
      "Rounded to whole clicks,"
    }
  )

  if answer.is_optimal() and answer.clicks is not none {
    "Rounded to whole clicks, from openings that the check found optimal.\n"
  } else if answer.is_optimal() and answer.fitted_limits.has_any() {
    "Optimal: within the limits, moving a key or a run of neighboring keys either way can't reduce the error.\n"
  } else if answer.is_optimal() {
    "Optimal: opening a shut key, or nudging an open one either way, can't reduce the error.\n"
  } else {
    "NOT OPTIMAL: the check found that moving {key_names(answer.improvable_keys)} would reduce the error.\n"
  }
}

fn key_table(job: Job, answer: Answer, alike_groups: [List<Size>], precision: Precision) -> Text {
  var heading: List<Text> = ["Key", "Opening"]
  if answer.clicks is not none { heading.push("Clicks") }

  var rows: List<List<Text>> = [heading]
  floats: List<Amount> = answer.openings.map(opening => opening.to_float())
  for key, opening in answer.openings {
    var row: List<Text> = ["{key + 1}", opening_text(opening, precision)]
    if answer.clicks is some(clicks) { row.push("{clicks[key]}") }
    row.push(notes_on(key, job.effects[key], floats, answer.fitted_limits, alike_groups).join(", "))
    rows.push(row)
  }

  unicode.format_table(rows, List.filled(heading.size, unicode.Align.right))
}

fn notes_on(
  key: Size,
  effect: [Amount],
  openings: [Amount],
  limits: Limits,
  alike_groups: [List<Size>],
) -> List<Text> {
  var notes = List<Text>()
  if openings[key] == 0.0 { notes.push("shut") }
  if is_at_max(limits, openings[key]) { notes.push("at max") }
  if is_at_step_limit(limits, openings, key) { notes.push("at step limit") }
  if effect.all(amount => amount == 0.0) { notes.push("delivers no ink") }
  if alike_groups.find_where(group => group.has(key)) is some(at) {
    notes.push(group_name(at).lower_ascii())
  }

  notes
}

fn is_at_max(limits: Limits, opening: Amount) -> Bool {
  limits.max is some(most) and most - opening <= at_limit_tolerance * opening
}

fn is_at_step_limit(limits: Limits, openings: [Amount], key: Size) -> Bool {
  step = limits.step else return false
  [key - 1, key + 1].any(beside => {
    openings.get(beside) is some(other)
      and step - (openings[key] - other).abs() <= at_limit_tolerance * max(openings[key], other)
  })
}

fn opening_text(opening: BigDecimal, precision: Precision) -> Text {
  // Whole clicks can have more digits than a float. If those were cut, two keys that are just a
  // step apart could print as further apart than that.
  if precision is :full { return opening.full_text() }

  // Each opening keeps its own significant digits, since a strong key's small one still matters.
  number = opening.to_float()
  number_text(number, number, precision)
}

fn strip_table(answer: Answer, precision: Precision) -> Text {
  var largest = 0.0
  for strip in answer.strips { largest = max(largest, strip.needed) }

  var rows: List<List<Text>> = [["Strip", "Needed", "Delivered", "Error"]]
  for at, strip in answer.strips {
    error = number_text(strip.error, largest, precision)
    is_excess = strip.error > 0.0 and error != number_text(0.0, largest, precision)
    rows.push([
      "{at + 1}",
      number_text(strip.needed, largest, precision),
      number_text(strip.delivered, largest, precision),
      if is_excess { "+{error}" } else { error },
    ])
  }

  unicode.format_table(rows, [:right, :right, :right, :right])
}

// Rounds to the decimal places that show `significant_digits` of `scale`, unless that's so large or
// small that it needs an exponent.
fn number_text(number: F64, scale: F64, precision: Precision) -> Text {
  if precision is :full or scale == 0.0 { return "{number}" }

  magnitude = scale.log10().floor().to_int() else panic("a scale is positive and finite")
  if not (-5 < magnitude < significant_digits) {
    return printf.format_double(number, 'e', significant_digits - 1)
  }

  places = significant_digits - 1 - magnitude
  digits = number.abs().to_fixed(places)
  if number < 0.0 and digits != 0.0.to_fixed(places) { "-{digits}" } else { digits }
}

fn key_names(keys: [Size]) -> Text { names_of("key", keys) }

// Returns text such as "keys 1, 2 and 5" or "strips 1 to 24", for places that are in order.
fn names_of(noun: Str, places: [Size]) -> Text {
  require places.size > 0

  names = places.map(place => "{place + 1}")
  last = names[names.size - 1]
  is_long_run = places.size > 3 and places[places.size - 1] - places[0] == places.size - 1
  if is_long_run { return "{noun}s {names[0]} to {last}" }
  if names.size == 1 {
    "{noun} {last}"
  } else {
    "{noun}s {names[..names.size - 1].join(", ")} and {last}"
  }
}

expect number_text(-1e-14, 80.0, :rounded) == "0.0000"
expect number_text(-1e-14, 80.0, :full) == "-1e-14"
expect number_text(-0.25, 100.0, :rounded) == "-0.250"
expect opening_text(BigDecimal.of(0.00012345678), :rounded) == "0.000123457"
expect opening_text(BigDecimal.of(2e-9), :rounded) == "2.00000e-09"
expect opening_text(BigDecimal.of(123456789.0), :rounded) == "1.23457e+08"
expect key_names([0, 1, 4]) == "keys 1, 2 and 5"
expect key_names([1, 2, 3, 4]) == "keys 2 to 5"
expect key_names([1, 2, 3, 5]) == "keys 2, 3, 4 and 6"
expect names_of("strip", [1, 2, 3, 4, 5]) == "strips 2 to 6"
