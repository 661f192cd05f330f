// Vector arithmetic that the solver and the search for alike keys share.
import math
import ./job { Amount, Job }

// A vector split into its direction and its length, which is `peak * relative_length`. The two
// factors are kept apart because their product may overflow.
pub data Normalized { direction: List<F64>, peak: F64, relative_length: F64 }

// Returns none for a vector of zeros, which has no direction.
pub fn normalize(amounts: [Amount]) -> Normalized? {
  claim (result is not none) == any amount in amounts { amount > 0.0 }
  claim if result is some(split) { split.direction.size == amounts.size }

  peak = try amounts.max()
  if peak == 0.0 { return none }

  relative = amounts.map(amount => amount / peak)
  relative_length = length(relative)
  Normalized { direction: relative.map(x => x / relative_length), peak, relative_length }
}

pub data WorkingKey { key: Size, effect: Normalized }

// Returns the keys that deliver any ink, in order.
pub fn working_keys(job: Job) -> List<WorkingKey> {
  claim every each in result {
    each.key < job.effects.size and identical(normalize(job.effects[each.key]), some(each.effect))
  }

  claim every key in 0..job.effects.size {
    normalize(job.effects[key]) is none or any each in result { each.key == key }
  }

  claim every later in 0..result.size {
    every earlier in 0..later { result[earlier].key < result[later].key }
  }

  var working = List<WorkingKey>()
  for key, amounts in job.effects {
    if normalize(amounts) is some(effect) { working.push(WorkingKey { key, effect }) }
  }

  working
}

pub fn length(vector: [F64]) -> F64 { math.dot(vector, vector).sqrt() }

pub fn subtract_multiple(edit vector: [F64], factor: F64, other: [F64]) {
  require vector.size == other.size

  for i in 0..vector.size { vector[i] -= factor * other[i] }
}

// A Householder reflection of some of a vector's rows, which changes no length or angle.
pub type Reflection { row: Size, normal: List<F64>, scale: F64, diagonal: F64 }

// Returns the reflection of rows `row..end` that clears the column below `row`.
pub fn Reflection.clearing(column: [F64], row: Size, end: Size) -> Reflection {
  var normal = copy column[row..end]
  diagonal = -length(normal).copysign(normal[0])
  normal[0] -= diagonal
  Reflection { row, scale: 2.0 / math.dot(normal, normal), normal, diagonal }
}

pub fn Reflection.apply(self, edit vector: [F64]) {
  edit rows = vector[@row..@row + @normal.size]
  subtract_multiple(edit rows, @scale * math.dot(rows, @normal), @normal)
}

// Replaces the rounding noise in the column that was cleared with exact zeros.
pub fn Reflection.make_exact(self, edit column: [F64]) {
  column[@row] = @diagonal
  for below in @row + 1..@row + @normal.size { column[below] = 0.0 }
}

test "a reflection clears its column's rows, and leaves the others" {
  var column = [7.0, 3.0, 4.0, 9.0]
  reflection = Reflection.clearing(column, 1, 3)
  reflection.apply(edit column)
  expect column[..].map(entry => entry.round_to(12)) == [7.0, -5.0, 0.0, 9.0]
}

expect normalize([0.0, 0.0]) is none
expect normalize([3e-320, 0.0])?.direction == [1.0, 0.0]
expect normalize([1e308, 1e308, 1e308, 1e308])?.direction == [0.5, 0.5, 0.5, 0.5]
