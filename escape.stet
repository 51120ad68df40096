// Notices when coolings keep bringing a run back to the same dip, and says how hot to try next.
import bytes { Bytes }
import json { Json }
import ./cooling { Temperature }
import ./costs { Magnitude, Standing }

pub type Escape {
  // A hundred times the largest change in cost on offer so far. That's hot enough to accept 99% of
  // any such move, so more heat would only waste steps. Unlike `Rounding.largest_real`, it counts a
  // change that looks like rounding, since at a huge cost those may be all the hills that there
  // are.
  pub readonly ceiling: Magnitude = 0.0,
  pub readonly last_stall: Standing? = none,
  shift: Magnitude = 0.0,  // How far changes of problem have moved the costs since then.
}

pub Escape is Json, Bytes

pub fn Escape.new() -> Escape { Escape {} }

// Takes note of a move that was proposed.
pub fn Escape.observe(edit self, delta: F64) {
  enough = 100.0 * delta.abs()
  if enough > @ceiling { @ceiling = min(enough, F64.max_value()) }
}

// Whether a run that stalls here has come back to where it last stalled. Costs are compared by the
// calibrated hot end, so neither their unit nor a fixed amount matters. A run can end in any hollow
// of a rough dip, so that margin is wide. It's narrow for a better answer, since a run that's still
// finding those is getting somewhere, unless it's only polishing. After a change, a better answer
// shows nothing, since it may only be the same dip's new bottom.
pub fn Escape.has_come_back(self, stall: Standing, scale: Temperature) -> Bool {
  claim if @last_stall == stall { result }

  last = @last_stall else return false
  has_improved = @shift == 0.0 and last.best_cost - stall.best_cost > scale / 1000.0
  (stall.cost - last.cost).abs() <= scale + @shift and not has_improved
}

// Makes this the stall that the next one is compared with.
pub fn Escape.note_stall(edit self, stall: Standing) {
  @last_stall = stall
  @shift = 0.0
}

// Widens the next stall's margin, given what the current state and the answer cost before and after
// a change of problem. The last stall's state isn't kept, so it may have moved as far as either
// did.
pub fn Escape.add_shift(edit self, was: Standing, now: Standing) {
  moved = max((now.cost - was.cost).abs(), (now.best_cost - was.best_cost).abs())
  @shift = min(@shift + moved, F64.max_value())
}

// The hot end to try after one that brought the run back. Coolings get longer, so a run only has a
// few in which to find the heat that it needs.
pub fn Escape.hotter_than(self, last: Temperature) -> Magnitude { min(10.0 * last, @ceiling) }
