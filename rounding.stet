// Tells a real move from one that only changes the cost by rounding. A move that changes nothing
// often has a delta such as 1e-16. To take that as the smallest size would spend most of a cooling
// on temperatures at which nothing happens.
//
// A delta is rounding if it's tiny beside the numbers that it was worked out from. The cost shows
// how large those are, unless it's near 0, and so does the largest real move.
import bytes { Bytes }
import json { Json }
import ./costs { Magnitude }

// What a run has learned about its rounding.
pub type Rounding {
  // Whether the run's hot end came from rounding, and so has to be raised to suit its real moves.
  // That stays true once it's been raised, since a larger move raises it again. It's none until
  // calibration ends, and in a checkpoint from before it was recorded.
  pub readonly has_set_hot_end: Bool? = none,

  // The largest move so far that wasn't rounding at its own cost. `Escape.ceiling` follows the
  // largest move of any kind, and its comment says why.
  pub readonly largest_real: Magnitude = 0.0,
}

// Checkpoints keep the name that the field was first saved under.
pub Rounding is Json, Bytes { has_set_hot_end as "is_in_use" }

pub fn Rounding.new() -> Rounding { Rounding {} }

// Takes note of a move that was proposed from a state of this cost.
pub fn Rounding.observe(edit self, delta: F64, cost: F64) {
  proved require delta.is_finite()

  if delta.abs() > @largest_real and not is_rounding_beside(delta, cost) {
    @largest_real = delta.abs()
  }
}

// Whether the largest real move shows this change to be rounding, whatever the cost.
pub fn Rounding.dwarfs(self, delta: F64) -> Bool { is_rounding_beside(delta, @largest_real) }

// Takes note that calibration has ended. If it gave up waiting for real moves, it measured
// rounding.
pub fn Rounding.note_calibration(edit self, has_given_up: Bool) { @has_set_hot_end = has_given_up }

// Takes note of a stall at this cost, with a hot end that was made for a move of this size.
pub fn Rounding.note_stall(edit self, made_for: F64, cost: F64) {
  // An old checkpoint doesn't say what its calibration measured, so that's guessed, just once.
  if @has_set_hot_end is none { @has_set_hot_end = is_rounding_beside(made_for, cost) }

  // Near a cost of 0, calibration can take rounding for real moves, and only a later move shows it.
  if @dwarfs(made_for) { @has_set_hot_end = true }
}

// Whether a change is so small that it may only be the rounding of a number of this size.
pub fn is_rounding_beside(delta: F64, scale: F64) -> Bool {
  delta.abs() <= scale.abs() * (16.0 * F64.epsilon())
}
