// Small problems and settings for the tests to share.
import random { Rng }
import ./anneal { Calibration, Problem, Reheating, Run, Settings, TemperatureRange }

// Holds one temperature for longer than any test runs.
pub fn steady(temperature: F64) -> Settings {
  range = TemperatureRange { hot: temperature, cold: temperature }
  Settings { temperatures: :given(range), cooling_steps: Int.max_value() }
}

// Gets through every phase within a few dozen steps.
pub fn brisk() -> Settings {
  Settings {
    temperatures: :calibrated(Calibration { samples: 5 }),
    cooling_steps: 20,
    reheating: Reheating { patience: 5 },
  }
}

// Is reheated about every hundred steps.
pub fn restless() -> Settings {
  Settings { cooling_steps: 100, reheating: Reheating { patience: 10, stretch: 1 } }
}

// A ring of places, each with a cost. A move goes to a neighbor, and its delta is wrong by `bias`.
pub data Ring { costs: List<F64>, bias: F64 = 0.0 } where costs.size > 0

pub Ring is Problem {
  State = Int
  Move = Int

  fn cost(self, place: Int) -> F64 { @costs[place] }

  fn propose(self, place: Int, edit rng: Rng) -> Int? {
    if @costs.size == 1 { return none }
    (place + 2 * rng.below(2) - 1).floor_mod(@costs.size)
  }

  fn delta(self, place: Int, next: Int) -> F64 { @costs[next] - @costs[place] + @bias }
  fn apply(self, edit place: Int, take next: Int) { place = next }
}

// From place 0, the lowest cost is on the other side of a hill, whichever way you go.
pub fn two_valleys() -> Ring { Ring { costs: [2.0, 3.0, 5.0, 3.0, 0.0, 3.0, 5.0, 3.0] } }

// From place 0, the only moves on offer are thousands of times smaller than the hills beyond them.
pub fn shallow_dip() -> Ring { Ring { costs: [2.0, 2.001, 5.0, 0.0, 5.0, 2.001] } }

// The same dip, with its two lowest costs swapped.
pub fn swapped_dip() -> Ring { Ring { costs: [2.001, 2.0, 5.0, 0.0, 5.0, 2.0] } }

// A ring whose first move only differs by rounding, and whose way out is rarely proposed.
pub data Ripple { ring: Ring = Ring { costs: [0.3, 0.1 + 0.2, 1e9, 0.0, 1.0] } }

pub Ripple is Problem {
  State = Int
  Move = Int

  fn cost(self, place: Int) -> F64 { @ring.cost(place) }

  fn propose(self, place: Int, edit rng: Rng) -> Int? {
    if place != 0 { return @ring.propose(place, edit rng) }
    if rng.below(5000) == 0 { @ring.costs.size - 1 } else { 1 }
  }

  fn delta(self, place: Int, next: Int) -> F64 { @ring.delta(place, next) }
  fn apply(self, edit place: Int, take next: Int) { place = next }
}

// Every move has the same delta, and the state counts those that were applied.
pub data Stairs { rise: F64 }

pub Stairs is Problem {
  State = Int
  Move = Int

  fn cost(self, stair: Int) -> F64 { F64(stair) * @rise }
  fn propose(self, _stair: Int, edit _rng: Rng) -> Int? { 1 }
  fn delta(self, _stair: Int, _count: Int) -> F64 { @rise }
  fn apply(self, edit stair: Int, take count: Int) { stair += count }
}

// Each move claims to add `claimed` to the cost, and leads to a state whose full cost is `actual`.
pub data Trap { actual: F64, claimed: F64 = -1.0 }

pub Trap is Problem {
  State = Bool
  Move = Bool

  fn cost(self, is_sprung: Bool) -> F64 {
    if is_sprung { @actual } else { 0.0 }
  }

  fn propose(self, _is_sprung: Bool, edit _rng: Rng) -> Bool? { true }
  fn delta(self, _is_sprung: Bool, _move: Bool) -> F64 { @claimed }
  fn apply(self, edit is_sprung: Bool, take move: Bool) { is_sprung = move }
}

pub port Meter {
  full_cost()
  propose()
  delta()
  apply()
}

// A Ring that reports each call of its functions.
pub data Metered { ring: Ring }

pub Metered is Problem {
  State = Int
  Move = Int

  fn cost(self, place: Int) -> F64 {
    Meter.full_cost()
    @ring.cost(place)
  }

  fn propose(self, place: Int, edit rng: Rng) -> Int? {
    Meter.propose()
    @ring.propose(place, edit rng)
  }

  fn delta(self, place: Int, next: Int) -> F64 {
    Meter.delta()
    @ring.delta(place, next)
  }

  fn apply(self, edit place: Int, take next: Int) {
    Meter.apply()
    place = next
  }
}

// Three places in a row. The only move goes to the next one, and the third has none. The delta of
// the last move is wrong by `last_error`, and each full cost is reported to the Meter.
pub data Row { costs: [F64; 3] = [200.0, 100.0, 130.0], last_error: F64 = 0.0 }

pub Row is Problem {
  State = Int
  Move = Int

  fn cost(self, place: Int) -> F64 {
    Meter.full_cost()
    @costs[place]
  }

  fn propose(self, place: Int, edit _rng: Rng) -> Int? {
    if place < 2 { place + 1 } else { none }
  }

  fn delta(self, place: Int, next: Int) -> F64 {
    @costs[next] - @costs[place] + if next == 2 { @last_error } else { 0.0 }
  }

  fn apply(self, edit place: Int, take next: Int) { place = next }
}

pub fn row(first: F64, second: F64, third: F64) -> Row { Row { costs: [first, second, third] } }

// A run along a row, for each of 20 seeds.
pub fn along(problem: Row, hot: F64 = 1000.0) -> Run<Row> {
  settings = Settings {
    temperatures: :given(TemperatureRange { hot, cold: 1.0 }),
    cooling_steps: 1000,
    reheating: Reheating { patience: 10, stretch: 1 },
  }

  Run.new(problem, 0, random.new(each(1..=20)), settings)
}
