import sim
import ./samples { Few, job_of, small_job }

fn refusal(spread: Str, coverage: Str) -> Text {
  _ = read_job(spread, coverage) catch e { return "{e.source.name}: {e.message()}" }
  "accepted"
}

// A job as a spreadsheet holds it, with a row of cells for each line of its two files.
data Cells { spread: List<List<Text>>, coverage: List<List<Text>> }

fn Cells.of(job: Job) -> Cells {
  Cells {
    spread: List.filled_by(job.coverage.size, strip => job.effects.map(each => "{each[strip]}")),
    coverage: [job.coverage.map(needed => "{needed}")],
  }
}

fn Cells.put_coverage_in_a_column(edit self) { @coverage = @coverage[0].map(needed => [needed]) }

fn exported(rows: [List<Text>], separator: Str, between_rows: Str = "\n") -> Text {
  rows.map(row => row.join(separator)).join(between_rows)
}

test "rows are strips and columns are keys" {
  expect read_job("1 2 3\n4 5 6\n", each("7 8", "7\n8\n", "7,8"))
    == Job { coverage: [7.0, 8.0], effects: [[1.0, 4.0], [2.0, 5.0], [3.0, 6.0]] }
}

test "comments, blank lines, tabs and a spreadsheet's export are read" {
  expect read_job("\u{feff}# a, b\r\n.5, 1e-1\r\n \r\n0\t2 # edge\r\n", "1 2")
    == job_of([[0.5, 0.1], [0.0, 2.0]], [1.0, 2.0])
}

test "any kind of line break ends a row and a comment" {
  end = each("\n", "\r\n", "\r")
  expect read_job("1 0 # left{end}0 1{end}", "3 # left{end}4{end}")
    == job_of([[1.0, 0.0], [0.0, 1.0]], [3.0, 4.0])
  expect refusal("1 0 # left{end}{end}0{end}", "3")
    == "spread: line 3: has 1 number, but the first row has 2"
}

expect read_job("1", "-0").coverage[0].bits() == 0

test "a negative number is refused however small it is, but a negative zero isn't" {
  word = each("-1e-9", "-5e-324", "-1e-400", "-0.01E-999")
  expect refusal("1", word) == "coverage: line 1: {word} is negative, and an amount of ink can't be"
  expect refusal("1", each("-0.000", "-0e-15", "-0.0E+01", "1e-400")) == "accepted"
}

test "only finite numbers are read" {
  word = each("x", "nan", "inf", "1e999", "40%")
  expect refusal("# press\n1 {word}", "1")
    == "spread: line 2: \"{word}\" isn't a number, or is too large"
}

test "each mistake is named, with its place" {
  expect refusal("1,,2", "1") == "spread: line 1: \"\" isn't a number, or is too large"
  expect refusal("0,5 0,3", "1") == "spread: line 1: \"5 0\" isn't a number, or is too large"
  expect refusal("1", "\n-2") == "coverage: line 2: -2 is negative, and an amount of ink can't be"
  expect refusal("1 2\n3", "1 2") == "spread: line 2: has 1 number, but the first row has 2"
  expect refusal("1\n2\n3 4", "1 2 3") == "spread: line 3: has 2 numbers, but the first row has 1"
  expect refusal("1\n2", "1") == "coverage: covers 1 strip, but the spreading matrix has 2 rows"
  expect refusal("# nothing", "1") == "spread: has no numbers"
  expect refusal("1", "") == "coverage: has no numbers"
  expect refusal("1 2", "1 2") == "coverage: covers 2 strips, but the spreading matrix has 1 row"
  expect refusal("1\n2", "1 2 3\n4 5 6")
    == "coverage: the coverage has to be one row or one column. Are the two files swapped?"
  expect refusal("1 2", "1 2\n3 4")
    == "coverage: the coverage has to be one row or one column. Are the two files swapped?"
}

test "a job that's written out reads back" (seed: u32, strips: Few, keys: Few, has_commas: Bool) {
  job = small_job(seed, strips, keys)
  separator = if has_commas { "," } else { " " }
  var cells = Cells.of(job)
  cells.put_coverage_in_a_column()
  expect read_job(exported(cells.spread, separator), exported(cells.coverage, separator)) == job
}

test "a bad number anywhere is refused with its file and line" (seed: u32, strips: Few, keys: Few) {
  var cells = Cells.of(small_job(seed, strips, keys))
  cells.put_coverage_in_a_column()
  (strip, key) = (Sim.below(strips), Sim.below(keys))
  (source, word) = (each(Source.all), each("-1", "1O"))
  match source {
    :spread => cells.spread[strip][key] = word
    :coverage => cells.coverage[strip][0] = word
  }

  spread = exported(cells.spread, " ", between_rows: "\n# next strip\n")
  message = refusal(spread, exported(cells.coverage, " ", between_rows: "\n\n"))
  expect message.starts_with("{source.name}: line {2 * strip + 1}: ") and message.contains(word)
}

// Every row gets as many blanks, so that the file can't just be refused for its uneven rows.
test "blank cells are refused just if leaving them out would move a number" (
  seed: u32,
  strips: Few,
  keys: Few,
) {
  (job, source, blanks) = (small_job(seed, strips, keys), each(Source.all), each(0..=2))
  var cells = Cells.of(job), first_moved: Int? = none
  edit rows = if source is :spread { cells.spread } else { cells.coverage }
  for at, edit row in rows {
    numbers = row.map(cell => sim.one_of(["{cell}", " {cell}", "{cell}  "]))
    row = numbers
    for _ in 0..blanks {
      row.insert(Sim.below(row.size + 1), sim.one_of(["", "", " ", "   ", "\u{c}"]))
    }

    if row[..numbers.size] != numbers and first_moved is none { first_moved = at + 1 }
  }

  (spread, coverage) = (exported(cells.spread, "\t"), exported(cells.coverage, "\t"))
  if first_moved is some(line) {
    expect refusal(spread, coverage).starts_with("{source.name}: line {line}: has a blank cell")
  } else {
    expect read_job(spread, coverage) == job
  }
}

test "in a row with commas, tabs are only padding" {
  expect read_job("\t1,\t\t2\t\t", "3") == job_of([[1.0, 2.0]], [3.0])
}

test "an error cell anywhere is refused with its file and line, and quoted" (
  seed: u32,
  strips: Few,
  keys: Few,
) {
  (source, separator) = (each(Source.all), each("\t", ",", " ", ", "))
  error = each("#REF!", "#N/A", "#DIV/0!", "#VALUE!", "#NAME?", "#NUM!", "#NULL!", "#NV")
  var cells = Cells.of(small_job(seed, strips, keys))
  if each(true, false) { cells.put_coverage_in_a_column() }

  edit rows = if source is :spread { cells.spread } else { cells.coverage }
  (at, place) = (Sim.below(rows.size), Sim.below(rows[0].size))
  rows[at][place] = error
  expect refusal(exported(cells.spread, separator), exported(cells.coverage, separator))
    .starts_with("{source.name}: line {at + 1}: \"{error}\" ")
}

test "the first # starts a comment, unless a capital and then a capital or a slash follow it" {
  marks = ["", " ", "#", "/", ".", "0", "@", "A", "M", "Z", "[", "a", "z", "É"]
  (first, second, before) = (each(marks), each(marks), each("1\n", "1", "1 ", "1\t"))
  is_error = first is "A" | "M" | "Z" and second is "A" | "M" | "Z" | "/"
  spread = "{before}#{first}{second} was #REF!"
  if is_error {
    expect refusal(spread, "2").contains("#{first}{second}\" looks like a spreadsheet's error")
  } else {
    expect read_job(spread, "2") == job_of([[1.0]], [2.0])
  }
}

test "any text is read or refused, with no panic" (spread: Text, coverage: Text) {
  _ = refusal(spread, coverage)
}
