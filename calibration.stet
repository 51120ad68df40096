// Works out a problem's temperatures from the sizes of some of its moves.
import bytes { Bytes }
import json { Json }
import ./cooling { Count, Temperature, TemperatureRange }
import ./costs { Magnitude }
import ./rounding { Rounding, is_rounding_beside }

pub type Chance = F64 where 0.0 < it < 1.0

pub data Calibration {
  samples: Count = 200,

  // The chance, at the hot end, of accepting a worse move of the mean size.
  hot_acceptance: Chance = 0.5,

  // The chance, at the cold end, of accepting a worse move of the smallest size.
  cold_acceptance: Chance = 1e-9,

  // How many worse moves in a row it ignores as rounding, before it measures such moves too.
  patience: Count = 1000,
} where cold_acceptance <= hot_acceptance

pub type Sampler {
  calibration: Calibration,
  pub readonly count: Size = 0,
  mean: Magnitude = 0.0,
  smallest: Magnitude = F64.max_value(),
  pub readonly ignored: Size = 0,  // The worse moves in a row that were taken to be rounding.
}
  claim @ignored <= @calibration.patience
  claim @count > 0 or @mean == 0.0  // Otherwise the first sample could overflow the mean.

pub Sampler is Json, Bytes

pub fn Sampler.new(calibration: Calibration) -> Sampler { Sampler { calibration } }

// Records a move that was proposed from a state of this cost, and that `rounding` has observed. An
// improvement counts by its size, as the move back would, since a poor start may have no worse
// moves at all.
pub fn Sampler.add(edit self, delta: F64, cost: F64, rounding: Rounding) {
  if delta == 0.0 { return }

  // If moves that look like rounding are all that a run has, they need a temperature too.
  if not @has_given_up() {
    is_noise = is_rounding_beside(delta, cost)
    @ignored = if is_noise and delta > 0.0 { @ignored + 1 } else { 0 }
    if is_noise { return }
  }

  size = delta.abs()
  @count += 1

  // A sample that's rounding beside a larger one is counted, so that calibration still ends, but it
  // isn't measured. In effect it's a sample of the mean size so far, so it leaves the mean as it is
  // and gives later samples less weight. Sizes of 2, 1e-16 and 5 have a mean of 3.
  if rounding.dwarfs(size) { return }

  if rounding.dwarfs(@smallest) {
    // This move shows that an earlier sample was rounding, so all of those now count as its size.
    @mean = size
    @smallest = size
  } else {
    @mean += (size - @mean) / F64(@count)  // A plain sum could overflow.
    @smallest = min(@smallest, size)
  }
}

// Whether it has run out of patience, and so measures rounding too.
pub fn Sampler.has_given_up(self) -> Bool { @ignored >= @calibration.patience }

// Returns none until there are enough samples.
pub fn Sampler.range(self) -> TemperatureRange? {
  if @count < @calibration.samples { return none }

  hot = temperature_for(@mean, @calibration.hot_acceptance)
  cold = temperature_for(@smallest, @calibration.cold_acceptance)
  TemperatureRange { hot, cold: min(cold, hot) }  // Rounding could put them out of order.
}

// The most worse moves that it can be given, with no improvement among them, before it has a range.
pub spec fn Sampler.refusals_left(self) -> Int {
  (@calibration.samples - @count) * (@calibration.patience + 1) - @ignored
}

// Takes note of a move that was proposed after a cooling had ended. If it's a small improvement,
// the range wasn't cold enough for it. That happens when moves near the start are far larger than
// those near a good answer.
internal fn Calibration.lower_cold_end(
  self,
  edit range: TemperatureRange,
  delta: F64,
  cost: F64,
  rounding: Rounding,
) {
  if delta >= 0.0 or is_rounding_beside(delta, cost) or rounding.dwarfs(delta) { return }
  range.cold = min(range.cold, temperature_for(-delta, @cold_acceptance))
}

// The old name of `lower_cold_end`, which is only here because users' programs can call it.
// `largest` is the size of the largest real move.
pub fn Calibration.extend(self, edit range: TemperatureRange, delta: F64, cost: F64, largest: F64) {
  if is_rounding_beside(delta, largest) { return }
  @lower_cold_end(edit range, delta, cost, Rounding.new())
}

// At a stall at this cost, raises a hot end that came from rounding to suit the largest real move,
// and returns whether it did. The cold end stays, since the small moves that set it are still
// there.
internal fn Calibration.raise_hot_end(
  self,
  edit range: TemperatureRange,
  cost: F64,
  edit rounding: Rounding,
) -> Bool {
  rounding.note_stall(made_for: range.hot * -@hot_acceptance.ln(), cost)
  needed = temperature_for(rounding.largest_real, @hot_acceptance)
  if rounding.has_set_hot_end != true or needed <= range.hot { return false }

  range.hot = needed
  true
}

const smallest_positive_float = 5e-324

// Solves chance = e^(-size / temperature), to the nearest temperature that a float can hold.
fn temperature_for(size: F64, chance: Chance) -> Temperature {
  (size / -chance.ln()).clamp(smallest_positive_float, F64.max_value())
}
