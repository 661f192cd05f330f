// The least-squares arithmetic that both solvers share: a QR factorization that's updated as
// columns come and go. The normal equations would lose twice as many digits on alike keys.
import math
import ./linear

data Column { entries: List<F64>, is_member: Bool = false }

// The columns and the target are reflected together, which changes no length or angle, so that the
// columns in `members` form an upper triangle, in that order.
pub type Triangle {
  columns: List<Column>,
  pub readonly target: List<F64>,
  pub readonly members: List<Size> = [],
}

pub fn Triangle.new(take columns: List<List<F64>>, take target: List<F64>) -> Triangle {
  var triangle = Triangle { columns: [], target }
  for entries in take columns { triangle.columns.push(Column { entries }) }
  triangle
}

pub fn Triangle.column(self, at: Size) -> [F64] { @columns[at].entries }

// Makes the column the last member.
pub fn Triangle.admit(edit self, column: Size) {
  @columns[column].is_member = true
  @members.push(column)
  @clear_below(@members.size - 1, end: @target.size)
}

// Ends the membership at this position. Its column stays, and can be admitted again.
pub fn Triangle.dismiss(edit self, position: Size) {
  column = @members.remove(position)
  @columns[column].is_member = false

  // Each later member has moved left, so it has one entry below the diagonal.
  for at in position..@members.size { @clear_below(at, end: at + 2) }
}

// Adds a column after all the others, and admits it.
pub fn Triangle.admit_new(edit self, take entries: List<F64>) {
  @columns.push(Column { entries })
  @admit(@columns.size - 1)
}

// Dismisses the member at this position, and drops its column, so each later column moves left.
pub fn Triangle.discard(edit self, position: Size) {
  column = @members[position]
  @dismiss(position)
  _ = @columns.remove(column)
  for edit member in @members {
    if member > column { member -= 1 }
  }
}

// Returns how fast more of the column would reduce the error. The members fit the triangle's rows
// exactly, so `shortfall` is only what's still needed in the rows below it.
pub fn Triangle.gain(self, column: Size, shortfall: [F64]) -> F64 {
  math.dot(@columns[column].entries[@members.size..], shortfall)
}

// Returns how much of each member makes up what's wanted in the triangle's rows.
pub fn Triangle.solve(self, wanted: [F64]) -> List<F64> {
  require wanted.size == @members.size

  var levels = copy wanted
  for at, member in reverse @members {
    level = levels[at] / @columns[member].entries[at]
    levels[at] = level
    linear.subtract_multiple(edit levels[..at], level, @columns[member].entries[..at])
  }

  levels
}

// Applies the reflection of rows `position..end` that clears that member below the diagonal.
// Earlier members are 0 in those rows, so it would do nothing to them.
fn Triangle.clear_below(edit self, position: Size, end: Size) {
  cleared = @members[position]
  reflection = linear.Reflection.clearing(@columns[cleared].entries, position, end)
  for edit column in @columns {
    if not column.is_member { reflection.apply(edit column.entries) }
  }

  for later in @members[position + 1..] { reflection.apply(edit @columns[later].entries) }
  reflection.apply(edit @target)
  reflection.make_exact(edit @columns[cleared].entries)
}
