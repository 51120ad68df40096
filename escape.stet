// Notices when coolings keep bringing a run back to the same dip, and says how hot to try next.
import bytes { Bytes }
import json { Json }
import ./calibration { Magnitude }
import ./cooling { Temperature }

pub type Cost = F64 where it.is_finite()

// Where a run stands, by its running cost and its answer's cost.
pub data Standing { cost: Cost, best_cost: Cost }

pub type Escape {
  // A hundred times the largest change in cost on offer so far. That's hot enough to accept 99% of
  // any such move, so more heat would only waste steps.
  pub readonly ceiling: Magnitude = 0.0,
  pub readonly last_stall: Standing? = none,
}

pub Escape is Json, Bytes

pub fn Escape.new() -> Escape { Escape {} }

// Takes note of a move that was proposed.
pub fn Escape.observe(edit self, delta: F64) {
  enough = 100.0 * delta.abs()
  if enough > @ceiling { @ceiling = min(enough, F64.max_value()) }
}

// Takes note of a stall, and returns whether the run has come back to where it last stalled. Costs
// are compared by the calibrated hot end, so neither their unit nor a fixed amount matters. A run
// can end in any hollow of a rough dip, so that margin is wide. It's narrow for a better answer,
// since a run that's still finding those is getting somewhere, unless it's only polishing.
pub fn Escape.has_come_back(edit self, now: Standing, scale: Temperature) -> Bool {
  claim if old @last_stall == now { result }

  last = replace(edit @last_stall, now) else return false
  (now.cost - last.cost).abs() <= scale and last.best_cost - now.best_cost <= scale / 1000.0
}

// Carries the last stall over to a changed problem, given what the current state and the answer
// cost before and after the change. To forget it would trap a run that's changed in every cooling.
// The stall's state isn't kept, so it's taken to move with whichever of those was nearer in cost.
pub fn Escape.recost(edit self, was: Standing, now: Standing) {
  last = @last_stall else return
  is_nearer_current = (last.cost - was.cost).abs() < (last.cost - was.best_cost).abs()
  cost = if is_nearer_current {
    moved(last.cost, was.cost, now.cost)
  } else {
    moved(last.cost, was.best_cost, now.best_cost)
  }

  best_cost = moved(last.best_cost, was.best_cost, now.best_cost)
  @last_stall = if cost.is_finite() and best_cost.is_finite() {
    Standing { cost, best_cost }
  } else {
    none
  }
}

// The cost that's as far from `to` as this one is from `from`, with no rounding if they're equal.
fn moved(cost: Cost, from: Cost, to: Cost) -> F64 {
  if from == to { cost } else { to + (cost - from) }
}

// The hot end to try after one that brought the run back. Coolings get longer, so a run only has a
// few in which to find the heat that it needs.
pub fn Escape.hotter_than(self, last: Temperature) -> Magnitude { min(10.0 * last, @ceiling) }
