// Says how hot to reheat a run that's refining its answer, by how its last cooling went.
import bytes { Bytes }
import json { Json }
import ./cooling { Temperature }
import ./costs { Cost, Standing }

pub data Refinement {
  // The cost that the latest cooling's gain counts from. That's the answer's as the cooling began,
  // or just after the problem was last changed, if that was later. It isn't used while calibrating.
  best_before: Cost,
}

pub Refinement is Json, Bytes

// The temperature that's called for when a cooling that began at `last` ends in this stall. The
// caller has to keep it within the run's limits.
pub fn Refinement.heat_after(self, last: Temperature, stall: Standing) -> F64 {
  was_too_hot = stall.cost - stall.best_cost > last
  has_helped = @best_before - stall.best_cost > last
  if was_too_hot { last / 4.0 } else if has_helped { 1.5 * last } else { 10.0 * last }
}
