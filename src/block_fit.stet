// The ink that the solver for limits works with. It fits the blocks of keys that are free to move,
// each as one, and knows nothing of the limits.
import ./job { Amount, Job, Run }
import ./linear
import ./triangle { Triangle }
import ./wide { Wide }

// The ink on each strip is kept as entries that stand for `entry * 2^exponent`. Keys of any
// strengths can then be added up, with no overflow. The length is that of the entries.
pub data Scale { exponent: Int, length: F64 }

fn scaled(amounts: [Amount]) -> (List<F64>, Scale) {
  exponent = Wide(amounts.max() else 0.0).exponent
  entries = amounts.map(amount => amount.ldexp(-exponent))
  length = linear.length(entries)
  (entries, Scale { exponent, length })
}

data FreeBlock { run: Run, exponent: Int }

// The triangle has a column for each key, and after those a member for each block in `free`.
pub type BlockFit {
  pub readonly keys: List<Scale>,
  pub readonly need: Scale,
  triangle: Triangle,
  free: List<FreeBlock> = [],
}

pub fn BlockFit.new(job: Job) -> BlockFit {
  var keys = List<Scale>(), columns = List<List<F64>>()
  for effect in job.effects {
    (entries, scale) = scaled(effect)
    keys.push(scale)
    columns.push(entries)
  }

  (target, need) = scaled(job.coverage)
  BlockFit { keys, need, triangle: Triangle(columns, target) }
}

pub fn BlockFit.free_blocks(self) -> List<Run> { @free.map(block => block.run) }

// Adds a free block, whose ink is added up on the scale of its strongest key.
pub fn BlockFit.add(edit self, run: Run, strongest: Size) {
  exponent = @keys[strongest].exponent
  var entries = List.filled(@triangle.target.size, 0.0)
  for key in run.first..run.end {
    weight = 1.0.ldexp(@keys[key].exponent - exponent)
    linear.subtract_multiple(edit entries, -weight, @triangle.column(key))
  }

  @free.push(FreeBlock { run, exponent })
  @triangle.admit_new(entries)
}

// Takes the key's block out of the fit, if it's there.
pub fn BlockFit.remove(edit self, key: Size) {
  position = @free.find_where(block => block.run.first <= key < block.run.end) else return
  _ = @free.remove(position)
  @triangle.discard(position)
}

// Returns what an opening multiplies the key's entries by, on the scale of the need's.
pub fn BlockFit.level(self, key: Size, opening: F64) -> F64 {
  opening.ldexp(@keys[key].exponent - @need.exponent)
}

// Returns how fast opening each key would reduce the error, once the free blocks are at their fit.
pub fn BlockFit.gains(self, openings: [F64]) -> List<F64> {
  shortfall = @shortfall(openings, @free.size, @triangle.target.size)
  List.filled_by(@keys.size, key => @triangle.gain(key, shortfall))
}

// Returns how far each key is from the free blocks' least-squares fit.
pub fn BlockFit.best_moves(self, openings: [F64]) -> List<Wide> {
  levels = @triangle.solve(@shortfall(openings, 0, @free.size))
  var moves = List.filled(@keys.size, Wide(0.0))
  for at, block in @free {
    move = Wide(levels[at], @need.exponent - block.exponent)
    for key in block.run.first..block.run.end { moves[key] = move }
  }

  moves
}

// Returns the ink that's still needed, in rows `from..end`.
fn BlockFit.shortfall(self, openings: [F64], from: Size, end: Size) -> List<F64> {
  var shortfall = copy @triangle.target[from..end]
  for key, opening in openings {
    if opening == 0.0 { continue }
    linear.subtract_multiple(edit shortfall, @level(key, opening), @triangle.column(key)[from..end])
  }

  shortfall
}
