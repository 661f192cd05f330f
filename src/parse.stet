// Reads the two input files. Both are lines of numbers, with # starting a comment.
import ./job { Amount, Job }

pub type Source = spread | coverage

pub type Problem =
  | not_a_number(Text)
  | negative(Text)
  | blank_cell
  | error_cell(Text)
  | uneven_row(found: Size, expected: Size)
  | no_numbers
  | not_a_list
  | wrong_strip_count(found: Size, expected: Size)

pub data Mistake { source: Source, line: Int? = none, problem: Problem }

pub fn Mistake.message(self) -> Text {
  place = if @line is some(line) { "line {line}: " } else { "" }
  place + match @problem {
    :not_a_number(word) => "\"{word}\" isn't a number, or is too large"
    :negative(word) => "{word} is negative, and an amount of ink can't be"
    :blank_cell => "has a blank cell before a number. Fill it in, with 0 for no ink"
    :error_cell(cell) =>
      "\"{cell}\" looks like a spreadsheet's error. If it's a comment, put a space after the #"
    :uneven_row(found, expected) =>
      "has {found.with_noun("number", "numbers")}, but the first row has {expected}"
    :no_numbers => "has no numbers"
    :not_a_list => "the coverage has to be one row or one column. Are the two files swapped?"
    :wrong_strip_count(found, expected) =>
      "covers {found.with_noun("strip", "strips")}, but the spreading matrix has "
        + expected.with_noun("row", "rows")
  }
}

// `spread` has a row for each strip and a column for each key. `coverage` has a number for each
// strip.
pub fn read_job(spread: Str, coverage: Str) -> Job {
  matrix = read_rows(spread, :spread)
  needs = read_coverage(coverage)
  if needs.size != matrix.size {
    fail Mistake { source: :coverage, problem: :wrong_strip_count(needs.size, matrix.size) }
  }

  Job { coverage: needs, effects: List.filled_by(matrix[0].size, key => column(matrix, key)) }
}

fn read_coverage(text: Str) -> List<Amount> {
  rows = read_rows(text, :coverage)
  if rows.size == 1 { return rows[0] }
  if rows[0].size > 1 { fail Mistake { source: :coverage, problem: :not_a_list } }
  column(rows, 0)
}

fn column(rows: [List<Amount>], at: Size) -> List<Amount> { rows.map(row => row[at]) }

// Returns one or more rows, all of the same size.
fn read_rows(text: Str, source: Source) -> List<List<Amount>> {
  var rows = List<List<Amount>>()
  for index, line in lines_of(text) {
    content = without_comment(line) catch problem {
      fail Mistake { source, line: index + 1, problem }
    }

    if content.is_blank() { continue }

    row = read_row(content) catch problem { fail Mistake { source, line: index + 1, problem } }
    if rows.first() is some(first) and row.size != first.size {
      fail Mistake { source, line: index + 1, problem: :uneven_row(row.size, first.size) }
    }

    rows.push(row)
  }

  if rows.is_empty() { fail Mistake { source, problem: :no_numbers } }
  rows
}

// A lone CR ends a line too, as in a Mac spreadsheet's export. Otherwise a comment there would hide
// the rest of the file.
fn lines_of(text: Str) -> List<Str> {
  text.trim_prefix("\u{feff}").lines().flat_map(line => line.split('\r').list())
}

const separators = ascii_set(" \t,")

// A spreadsheet's error, such as #REF! or #N/A, stands where a number should be. As a comment, it
// would hide that cell and the rest of its row.
fn without_comment(line: Str) -> Str {
  (content, some(comment)) = line.cut('#') else return line
  if comment.bytes is ['A'..='Z', 'A'..='Z' | '/', ..] {
    cells = line.split_in(separators)
    fail Problem.error_cell(cells.first_where(cell => cell.has('#')) else panic("the line has a #"))
  }

  content
}

// A row is split at commas or at spaces and never at both, so that decimal commas, as in "0,5 0,3",
// are refused and not read as four numbers.
fn read_row(content: Str) -> List<Amount> {
  if content.has(',') {
    return content.split(',').map(cell => read_amount(cell.trim()))
  }

  // Spaces only line numbers up, but each tab ends a spreadsheet's cell. To skip a blank one would
  // give the numbers after it to the wrong keys.
  if content.trim_end().split('\t').any(cell => cell.trim().is_empty()) { fail Problem.blank_cell }
  content.words().map(word => read_amount(word))
}

fn read_amount(word: Str) -> Amount {
  number = word.to_float() else fail Problem.not_a_number(word)
  if is_negative(word) { fail Problem.negative(word) }
  number.abs()  // This turns -0 into 0.
}

// This goes by the digits, since a number that's too small for a float is read as 0.
fn is_negative(number: Str) -> Bool {
  number.starts_with("-") and number.lower_ascii().cut('e').0.bytes.any(c => c is '1'..='9')
}
