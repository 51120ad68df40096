// Works out a problem's temperatures from the sizes of some of its moves.
import bytes { Bytes }
import json { Json }
import ./cooling { Count, Temperature, TemperatureRange }
import ./costs { Magnitude }

pub type Chance = F64 where 0.0 < it < 1.0

pub data Calibration {
  samples: Count = 200,

  // The chance, at the hot end, of accepting a worse move of the mean size.
  hot_acceptance: Chance = 0.5,

  // The chance, at the cold end, of accepting a worse move of the smallest size.
  cold_acceptance: Chance = 1e-9,

  // How many worse moves in a row it ignores as rounding, before it measures such moves too.
  patience: Count = 1000,
} where cold_acceptance <= hot_acceptance

pub type Sampler {
  calibration: Calibration,
  pub readonly count: Size = 0,
  mean: Magnitude = 0.0,
  smallest: Magnitude = F64.max_value(),
  pub readonly ignored: Size = 0,  // The worse moves in a row that were taken to be rounding.
}
  claim @ignored <= @calibration.patience
  claim @count > 0 or @mean == 0.0  // Otherwise the first sample could overflow the mean.

pub Sampler is Json, Bytes

pub fn Sampler.new(calibration: Calibration) -> Sampler { Sampler { calibration } }

// Records a move that was proposed from a state of this cost. An improvement counts by its size,
// as the move back would, since a poor start may have no worse moves at all. `largest` is the size
// of the largest real move so far, including this one.
pub fn Sampler.add(edit self, delta: F64, cost: F64, largest: F64) {
  if delta == 0.0 { return }

  // If moves that look like rounding are all that a run has, they need a temperature too.
  if not @has_given_up() {
    is_noise = is_rounding_noise(delta, cost)
    @ignored = if is_noise and delta > 0.0 { @ignored + 1 } else { 0 }
    if is_noise { return }
  }

  size = delta.abs()
  @count += 1
  if is_rounding_noise(size, largest) { return }

  if is_rounding_noise(@smallest, largest) {
    // This move shows that earlier samples were rounding, so it takes their place.
    @mean = size
    @smallest = size
  } else {
    @mean += (size - @mean) / F64(@count)  // A plain sum could overflow.
    @smallest = min(@smallest, size)
  }
}

// Whether it has run out of patience, and so measures rounding too.
pub fn Sampler.has_given_up(self) -> Bool { @ignored >= @calibration.patience }

// Returns none until there are enough samples.
pub fn Sampler.range(self) -> TemperatureRange? {
  if @count < @calibration.samples { return none }

  hot = temperature_for(@mean, @calibration.hot_acceptance)
  cold = temperature_for(@smallest, @calibration.cold_acceptance)
  TemperatureRange { hot, cold: min(cold, hot) }  // Rounding could put them out of order.
}

// The most worse moves that it can be given, with no improvement among them, before it has a range.
pub spec fn Sampler.refusals_left(self) -> Int {
  (@calibration.samples - @count) * (@calibration.patience + 1) - @ignored
}

// Takes note of a move that was proposed after a cooling had ended. If it's a small improvement,
// the range wasn't cold enough for it. That happens when moves near the start are far larger than
// those near a good answer.
pub fn Calibration.extend(self, edit range: TemperatureRange, delta: F64, cost: F64, largest: F64) {
  if delta >= 0.0 or is_rounding_noise(delta, cost) or is_rounding_noise(delta, largest) { return }
  range.cold = min(range.cold, temperature_for(-delta, @cold_acceptance))
}

// Temperatures that came from rounding only stand in until a run meets a real move, which is one
// that isn't rounding. This is what it needs in order to outgrow them.
pub type Stopgap {
  // It's set as calibration ends, so it's none in a checkpoint from before it was recorded.
  pub is_in_use: Bool? = none,
  pub readonly largest_real: Magnitude = 0.0,
}

pub Stopgap is Json, Bytes

pub fn Stopgap.new() -> Stopgap { Stopgap {} }

// Takes note of a move that was proposed from a state of this cost.
pub fn Stopgap.observe(edit self, delta: F64, cost: F64) {
  proved require delta.is_finite()

  if delta.abs() > @largest_real and not is_rounding_noise(delta, cost) {
    @largest_real = delta.abs()
  }
}

// Raises a hot end that came from rounding to suit the largest real move, and returns whether it
// did. The cold end stays, since the small moves that set it are still there.
pub fn Stopgap.raise(
  edit self,
  calibration: Calibration,
  edit range: TemperatureRange,
  cost: F64,
) -> Bool {
  // Calibration can mistake rounding for real moves, and an old checkpoint doesn't say what it
  // measured. Both are judged by the size of move that the hot end was made for.
  made_for = range.hot * calibration.hot_acceptance.ln()
  is_in_use = (@is_in_use else is_rounding_noise(made_for, cost))
    or is_rounding_noise(made_for, @largest_real)
  @is_in_use = is_in_use

  needed = temperature_for(@largest_real, calibration.hot_acceptance)
  if not is_in_use or needed <= range.hot { return false }

  range.hot = needed
  true
}

// A move that changes nothing often has a delta such as 1e-16. To take that as the smallest size
// would spend most of the cooling on temperatures at which nothing happens. `scale` is the size of
// the numbers that were rounded. The cost shows that, unless it's near 0, and so does a real move.
fn is_rounding_noise(delta: F64, scale: F64) -> Bool {
  delta.abs() <= scale.abs() * (16.0 * F64.epsilon())
}

const smallest_positive_float = 5e-324

// Solves chance = e^(-size / temperature), to the nearest temperature that a float can hold.
fn temperature_for(size: F64, chance: Chance) -> Temperature {
  (size / -chance.ln()).clamp(smallest_positive_float, F64.max_value())
}
