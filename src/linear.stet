// Vector arithmetic that the solver and the search for alike keys share.
import math
import ./job { Amount, Job }

// A vector split into its direction and its length, which is `peak * relative_length`. The two
// factors are kept apart because their product may overflow.
pub data Normalized { direction: List<F64>, peak: F64, relative_length: F64 }

// Returns none for a vector of zeros, which has no direction.
pub fn normalize(amounts: [Amount]) -> Normalized? {
  claim (result is not none) == any amount in amounts { amount > 0.0 }
  claim if result is some(split) { split.direction.size == amounts.size }

  peak = try amounts.max()
  if peak == 0.0 { return none }

  relative = amounts.map(amount => amount / peak)
  relative_length = length(relative)
  Normalized { direction: relative.map(x => x / relative_length), peak, relative_length }
}

pub data WorkingKey { key: Size, effect: Normalized }

// Returns the keys that deliver any ink, in order.
pub fn working_keys(job: Job) -> List<WorkingKey> {
  claim every each in result {
    each.key < job.effects.size and identical(normalize(job.effects[each.key]), some(each.effect))
  }

  claim every key in 0..job.effects.size {
    normalize(job.effects[key]) is none or any each in result { each.key == key }
  }

  claim every later in 0..result.size {
    every earlier in 0..later { result[earlier].key < result[later].key }
  }

  var working = List<WorkingKey>()
  for key, amounts in job.effects {
    if normalize(amounts) is some(effect) { working.push(WorkingKey { key, effect }) }
  }

  working
}

pub fn length(vector: [F64]) -> F64 { math.dot(vector, vector).sqrt() }

pub fn subtract_multiple(edit vector: [F64], factor: F64, other: [F64]) {
  require vector.size == other.size

  for i in 0..vector.size { vector[i] -= factor * other[i] }
}

expect normalize([0.0, 0.0]) is none
expect normalize([3e-320, 0.0])?.direction == [1.0, 0.0]
expect normalize([1e308, 1e308, 1e308, 1e308])?.direction == [0.5, 0.5, 0.5, 0.5]
