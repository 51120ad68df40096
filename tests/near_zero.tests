// Runs whose cost is too near 0 to show how large their rounding is.
import anneal { Calibration, Problem, Reheating, Run, Settings }
import json
import random { Rng }
import ../helpers { Format, reloaded }
import ../problems { Meter, Metered, Ring, Ripple, brisk, two_valleys }

test "a run that was calibrated on rounding at a cost of 0 gets out once it meets a real move" {
  set_time_limit(120s)
  problem = Ripple { ring: Ring { costs: Ripple {}.ring.costs.map(cost => cost - 0.3) } }
  settings = Settings { reheating: Reheating { escalates: each(true, false) } }
  var freed = 0
  for seed in 1..=20 {
    var run = Run.new(problem, 0, random.new(seed), settings)

    // The fourth place is the lowest, so the rest of the ten million steps couldn't change it.
    while run.best() != 3 and run.progress().steps < 10_000_000 { run.advance(10_000) }
    if run.best() == 3 { freed += 1 }
  }

  expect freed >= 15
}

test "warming up pays only for its moves, and for the new best" {
  // These costs add up exactly, so there's no false alarm to pay for.
  ring = Ring { costs: [0.0, F64.epsilon(), 1.0, -1.0, 1.0, F64.epsilon()] }
  var run = Run.new(Metered { ring }, 0, random.new(1), brisk())
  run.advance(1000)
  expect run.best() == 3 and Meter.full_cost.calls.size == 2
  expect Meter.propose.calls.size == 1000 and Meter.delta.calls.size == 1000
  expect Meter.apply.calls.size == run.progress().accepted
}

test "a run warms up the same way through checkpoints" {
  ring = Ring { costs: [0.0, F64.epsilon(), 1.0, -1.0, 1.0, each(F64.epsilon(), 1.0)] }
  var whole = Run.new(ring, 0, random.new(each(1..=5)), brisk())
  var paused = copy whole
  whole.advance(1000)
  for _ in 0..1000 {
    paused.advance(1)
    for format in Format.all { paused = reloaded(paused, format) }
  }

  expect json.encode(paused.checkpoint()) == json.encode(whole.checkpoint()) and whole.best() == 3
}

// A round trip, whose cost is its length less a fixed amount.
data Trip { points: List<(F64, F64)>, less: F64 = 0.0 }

fn Trip.leg(self, from: Int, to: Int) -> F64 {
  (across, up) = (@points[from].0 - @points[to].0, @points[from].1 - @points[to].1)
  (across * across + up * up).sqrt()
}

Trip is Problem {
  State = List<Int>
  Move = (Int, Int)  // The first and last positions of a stretch to reverse.

  fn cost(self, order: List<Int>) -> F64 {
    var length = 0.0
    for at, point in order { length += @leg(point, order[(at + 1) % order.size]) }
    length - @less
  }

  fn propose(self, order: List<Int>, edit rng: Rng) -> (Int, Int)? {
    (one, other) = (1 + rng.below(order.size - 1), 1 + rng.below(order.size - 1))
    (min(one, other), max(one, other))
  }

  // For a stretch of one point, this is only rounding.
  fn delta(self, order: List<Int>, ends: (Int, Int)) -> F64 {
    (first, last) = (order[ends.0], order[ends.1])
    (before, after) = (order[ends.0 - 1], order[(ends.1 + 1) % order.size])
    @leg(before, last) + @leg(first, after) - @leg(before, first) - @leg(last, after)
  }

  fn apply(self, edit order: List<Int>, take ends: (Int, Int)) {
    order[ends.0..ends.1 + 1].reverse()
  }
}

fn Trip.by_nearest_neighbor(self) -> List<Int> {
  var order: List<Int> = [0], left = List.filled_by(@points.size - 1, at => at + 1)
  while left.find_min_by(point => @leg(order[order.size - 1], point)) is some(nearest) {
    order.push(left.remove(nearest))
  }

  order
}

test "a refining run warms up on a round trip whose cost is counted from its start" {
  set_time_limit(120s)
  seed = each(1..=20)
  var rng = random.new(seed + 1000)
  trip = Trip { points: List.filled_by(300, _ => (rng.float(), rng.float())) }
  start = trip.by_nearest_neighbor()
  var run = Run.new(Trip { ..trip, less: trip.cost(start) }, start, random.new(seed))
  run.refine()
  while run.progress().temperature <= 0.001 and run.progress().steps < 1_000_000 { run.advance(1) }
  expect run.progress().temperature > 0.001
}

type Tenths = Int where 1 <= it <= 9
type Epsilons = Int where 1 <= it <= 8
type Samples = Int where 1 <= it <= 20

// A ring on which some moves stay put, with a delta that should be 0 and is off by `error`.
data Shaky { ring: Ring, idle_tenths: Tenths, error: F64 }

Shaky is Problem {
  State = Int
  Move = (Int, F64)  // The next place, and the move's delta.

  fn cost(self, place: Int) -> F64 { @ring.cost(place) }

  fn propose(self, place: Int, edit rng: Rng) -> (Int, F64)? {
    if rng.below(10) < @idle_tenths { return (place, @error * F64(2 * rng.below(2) - 1)) }
    next = try @ring.propose(place, edit rng)
    (next, @ring.delta(place, next))
  }

  fn delta(self, _place: Int, move: (Int, F64)) -> F64 { move.1 }
  fn apply(self, edit place: Int, take move: (Int, F64)) { place = move.0 }
}

// Every real move is at least one unit, and the start costs 0, or a little more or less.
test "rounding never keeps a run colder than its real moves call for, whatever its cost" (
  idle_tenths: Tenths,
  error: Epsilons,
  start_cost: i8,
  unit_bits: i8,
  samples: Samples,
  escalates: Bool,
  is_refining: Bool,
  seed: u8,
) {
  unit = 2.0.powi(unit_bits)
  heights = two_valleys().costs.map(cost => cost - 2.0 + F64(start_cost) / 4096.0)
  ring = Ring { costs: heights.map(height => height * unit) }
  problem = Shaky { ring, idle_tenths, error: F64(error) * F64.epsilon() * unit }
  calibration = Calibration { samples }
  var run = Run.new(problem, 0, random.new(seed), Settings {
    temperatures: :calibrated(calibration),
    cooling_steps: 200,
    reheating: Reheating { patience: 20, stretch: 1, escalates },
  })

  if is_refining { run.refine() }
  while run.progress().phase == :calibrating { run.advance(1) }

  // If calibration met no real move, the run can't know better until it's reheated.
  coldest = unit / -calibration.cold_acceptance.ln()
  was_real = run.progress().temperature >= coldest
  for reheats in 1..=5 {
    while run.progress().reheats < reheats {
      if was_real and run.progress().phase == :cooling {
        expect run.progress().temperature >= 0.999 * coldest
      }

      run.advance(1)
    }

    expect run.progress().temperature >= coldest
  }
}
