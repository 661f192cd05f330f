// Where the keys stand while the solver for limits works.
//
// Two neighbors that are a whole step apart can be tied, and a stretch of tied keys is a block,
// which moves as one. A block can be held, with one of its keys shut or at the maximum.
import ./job { Limits, Run }
import ./wide { Wide }

// A float counts this many steps exactly, with room to spare.
const most_steps = 1e12

pub type Direction = up | down

pub fn Direction.opposite(self) -> Direction {
  if self is :up { :down } else { :up }
}

// A block that's held in place is at no limit, and only waits until it has a reason to move.
pub type Hold = shut | at_max | in_place

// Whether releasing the hold lets its block move that way.
pub fn Hold.opens_toward(self, direction: Direction) -> Bool {
  match self {
    :shut => direction is :up
    :at_max => direction is :down
    :in_place => true
  }
}

// How a key stands to its left neighbor: how many steps above it that is, and which way.
pub table Tie | steps: F64 | direction: Direction? {
  loose       | 0.0        | none
  above       | 1.0        | :up
  below       | -1.0       | :down
}

// A key's opening is its block's `base`, plus a whole number of steps. The two are kept apart so
// that rounding doesn't lose a base that's far smaller than a step.
pub data Key {
  strength: Int,  // The exponent of its ink.
  base: F64 = 0.0,
  steps: F64 = 0.0,
  tie: Tie = :loose,
  hold: Hold? = :shut,
}

// A change to a key's hold, or to its tie with its left neighbor.
pub type Change = hold(key: Size, hold: Hold?) | tie(key: Size, tie: Tie)

pub type Blocks { pub readonly limits: Limits, pub readonly keys: List<Key> }

// Each key starts shut, in a block of its own.
pub fn Blocks.new(limits: Limits, strengths: [Int]) -> Blocks {
  Blocks { limits, keys: strengths.map(strength => Key { strength }) }
}

pub fn Blocks.opening(self, key: Key) -> F64 { key.steps.mul_add(@limits.step else 0.0, key.base) }

pub fn Blocks.openings(self) -> List<F64> { @keys.map(key => @opening(key)) }

pub fn Blocks.ceiling(self) -> F64 { @limits.max else F64.max_value() }

pub fn Blocks.block_at(self, key: Size) -> Run {
  var first = key, end = key + 1
  while @keys[first].tie != :loose { first -= 1 }
  while end < @keys.size and @keys[end].tie != :loose { end += 1 }
  Run { first, end }
}

// Returns the key that a block's openings are measured from. If none is held, that's the strongest,
// so that rounding moves the least ink.
pub fn Blocks.anchor(self, block: Run) -> Size {
  held = @keys[block.first..block.end].find_where(key => key.hold is not none)
  if held is some(at) { block.first + at } else { @strongest(block) }
}

pub fn Blocks.strongest(self, run: Run) -> Size {
  at = @keys[run.first..run.end].find_max_by(key => key.strength)
  run.first + (at else panic("a run has a key"))
}

pub fn Blocks.move(edit self, moves: [Wide], share: Wide) {
  for at, edit key in @keys { key.base += moves[at].times(share).to_float() }
}

// The blocks that this changes have to be aligned afterward.
pub fn Blocks.apply(edit self, change: Change) {
  match change {
    :hold(at, hold) => @keys[at].hold = hold
    :tie(at, tie) => @keys[at].tie = tie
  }
}

// Makes the run a free block. The rest of its block is held, since the pieces on its two sides may
// be too alike to be solved for apart.
pub fn Blocks.cut_out(edit self, run: Run) {
  block = @block_at(run.first)
  for edit key in @keys[run.first..run.end] { key.hold = none }
  @keys[run.first].tie = :loose
  if run.end < block.end { @keys[run.end].tie = :loose }

  for rest in [Run { ..block, end: run.first }, Run { ..block, first: run.end }] {
    if rest.first == rest.end { continue }
    anchor = @anchor(rest)
    if @keys[anchor].hold is none { @keys[anchor].hold = :in_place }
  }
}

// Gives a block's keys one base, and counts their steps, so that its anchor stays where it is.
pub fn Blocks.align(edit self, block: Run) {
  anchor = @anchor(block)
  var base = @keys[anchor].base, steps = @keys[anchor].steps
  if @keys[anchor].hold is some(hold) and hold != :in_place {
    base = if hold == :shut { 0.0 } else { @ceiling() }
    steps = 0.0
  }

  // The smaller the base, the less of it is lost to rounding.
  if @limits.step is some(step) and (base / step).abs() < most_steps {
    whole = (base / step).round()
    base = whole.mul_add(-step, base)
    steps += whole
  }

  steps -= @keys[block.first..=anchor].sum(key => key.tie.steps)
  for edit key in @keys[block.first..block.end] {
    steps += key.tie.steps
    key.base = base
    key.steps = steps
  }
}
