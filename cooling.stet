// One fall in temperature, from hot to cold, after which the temperature stays at 0.
import bytes { Bytes }
import json { Json }

pub type Count = Int where it >= 1
pub type Temperature = F64 where 0.0 < it <= F64.max_value()
pub data TemperatureRange { hot: Temperature, cold: Temperature } where cold <= hot

// Geometric cooling loses the same fraction at each step, so it gives equal time to each scale of
// cost. Linear cooling loses the same amount, so it spends most of its time near the hot end.
pub type Schedule = geometric | linear

pub type Cooling {
  schedule: Schedule,
  pub readonly range: TemperatureRange,
  pub readonly length: Count,
  pub readonly age: Size = 0,
  pub readonly temperature: F64,
  factor: F64,  // What a geometric step multiplies by, which saves a `pow` at each one.
}
  // A checkpoint is tested against these as it's read.
  claim 0.0 <= @temperature <= @range.hot
  claim 0.0 <= @factor <= 1.0
  claim @age < @length or @temperature == 0.0

pub Cooling is Json, Bytes

// The prover can't follow `ln` and `exp`, so this is checked once for each cooling.
type Factor = F64 where 0.0 <= it <= 1.0

pub fn Cooling.new(schedule: Schedule, range: TemperatureRange, length: Count) -> Cooling {
  // The logarithms are taken apart, since cold / hot could round to 0. Nothing promises that two
  // close ones are in order after rounding.
  factor: Factor = min(((range.cold.ln() - range.hot.ln()) / F64(length)).exp(), 1.0)
  Cooling { schedule, range, length, temperature: range.hot, factor }
}

pub fn Cooling.is_done(self) -> Bool { @age >= @length }

// Whether it has been at 0 for at least this many steps.
pub fn Cooling.has_settled_for(self, steps: Count) -> Bool {
  @age >= @length and @age - @length >= steps
}

// Moves on to the next step's temperature.
pub fn Cooling.tick(edit self) {
  proved require @age < Size.largest()

  claim if @schedule == :geometric { @temperature <= old @temperature }

  age = @age + 1
  @temperature = match @schedule {
    _ if age >= @length => 0.0
    :geometric => @temperature * @factor
    :linear => @range.hot - (@range.hot - @range.cold) * (F64(age) / F64(@length))
  }

  @age = age
}

// How long it has been at 0, which is negative while it's still cooling.
pub spec fn Cooling.steps_settled(self) -> Int { @age - @length }
