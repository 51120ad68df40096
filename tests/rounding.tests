// Which changes in cost a run takes to be rounding, how it's annealed if those are all that it has,
// and how it outgrows the temperatures that they gave it. A cost of 0 is the hard case, since it
// doesn't show how large the rounding is.
import anneal { Calibration, Problem, Reheating, Run, Settings, TemperatureRange }
import json
import random { Rng }
import ../helpers { Format, next_reheat, reloaded }
import ../problems { Meter, Metered, Ring, Ripple, Trap, brisk, two_valleys }

test "rounding is measured against where the run is, and not against its best" {
  var run = Run.new(Trap { actual: 1e15 }, false, random.new(1), brisk())
  run.advance(100)
  expect run.best_cost() == 0.0 and run.current() and run.progress().phase == :calibrating
}

// A change of 1 is rounding at a cost of 2^48, and at no lower cost.
test "rounding is measured against the cost before the move, and not after it" {
  problem = Ring { costs: [2.0.powi(48) - 1.0, 2.0.powi(48)] }
  settings = Settings { temperatures: :calibrated(Calibration { samples: 1 }) }
  var rising = Run.new(problem, 0, random.new(1), settings)
  rising.advance(1)
  expect rising.progress().phase == :cooling
  expect (rising.progress().temperature - 1.0 / 2.0.ln()).abs() < 1e-12

  var falling = Run.new(problem, 1, random.new(1), settings)
  falling.advance(1)
  expect falling.progress().phase == :calibrating
}

test "a large fixed cost makes no difference to the search" {
  raised = Ring { costs: two_valleys().costs.map(cost => cost + 1e14) }
  var run = Run.new(two_valleys(), 0, random.new(1)), other = Run.new(raised, 0, random.new(1))
  run.advance(5000)
  other.advance(5000)
  expect other.best() == 4 and other.progress().accepted == run.progress().accepted
  expect other.progress().temperature == run.progress().temperature
}

test "small moves are measured once a run has left a very costly start" {
  var run = Run.new(Ring { costs: [1e20, 5.0, 3.0, 5.0] }, 0, random.new(1))
  run.advance(200)
  expect run.progress().phase == :cooling
}

test "a huge penalty makes real moves look like rounding, and a forbidden move doesn't" {
  (penalty, cold_end) = each((1e18, 4.8255e16), (F64.infinity(), 0.048255))
  var run = Run.new(Ring { costs: [0.0, 1.0, penalty] }, 0, random.new(each(1..=20)))
  run.refine()
  while run.progress().phase == :calibrating { run.advance(1) }
  expect (run.progress().temperature / cold_end - 1.0).abs() < 1e-5
}

// A ring of two places, whose first costs 0.
fn step_up(second: F64) -> Ring { Ring { costs: [0.0, second] } }

// The moves count as 2, 2, 2 and 6, so their mean is 3.
test "a sample that's rounding beside the largest move counts as one of the mean size" {
  (is_refining, temperature) = each((false, 3.0 / 2.0.ln()), (true, 2.0 / 1e9.ln()))
  settings = Settings { temperatures: :calibrated(Calibration { samples: 4 }) }
  var run = Run.new(step_up(1e-16), 0, random.new(each(1..=20)), settings)
  if is_refining { run.refine() }
  for second in [1e-16, 2.0, 1e-16, 6.0] {
    expect run.progress().phase == :calibrating
    run.change_problem(step_up(second))
    run.advance(1)
  }

  expect run.progress().phase == :cooling
  expect (run.progress().temperature - temperature).abs() < 1e-12
}

test "a program can still lower a cold end with Calibration.extend, unless its move is rounding" {
  (delta, cost, largest, cold) = each(
    (-2.0, 0.0, 2.0, 2.0 / -(1e-9.ln())),
    (2.0, 0.0, 2.0, 10.0),
    (-2.0, 1e18, 2.0, 10.0),
    (-2.0, 0.0, 1e18, 10.0),
  )

  var range = TemperatureRange { hot: 100.0, cold: 10.0 }
  Calibration {}.extend(edit range, delta, cost, largest)
  expect range == TemperatureRange { hot: 100.0, cold }
}

test "a run whose moves only differ by rounding stays calibrating until its patience runs out" {
  var run = Run.new(Ring { costs: [0.3, 0.1 + 0.2] }, 1, random.new(1), brisk())
  run.advance(1000)
  expect run.progress().phase == :calibrating and run.best() == 0

  run.advance(5)  // One step went down, 1,000 were ignored, and these end with four samples.
  expect run.progress().phase == :calibrating
  run.advance(1)
  expect run.progress().phase == :cooling
}

test "a run is annealed even if all its moves are small enough to be rounding" {
  raised = Ring { costs: two_valleys().costs.map(cost => cost + 1e15) }
  rippled = Ring { costs: [0.3, 0.1 + 0.2, 0.0, 0.1 + 0.2] }
  (problem, lowest) = each((raised, 4), (rippled, 2))
  var run = Run.new(problem, 0, random.new(1))
  run.advance(20_000)
  expect run.best() == lowest and run.progress().reheats > 0
}

type ModestCost = F64 where it.abs() <= 1e300

test "a run climbs out of a dip, however shallow" (cost: ModestCost, floats_between: u8, seed: u8) {
  neighbor = F64.from_bits(cost.bits() + 1 + floats_between)
  var run = Run.new(Ring { costs: [min(cost, neighbor), max(cost, neighbor)] }, 0, random.new(seed))
  run.advance(2000)
  expect run.progress().phase == :cooling and run.progress().accepted > 0
}

test "a hot end that came from rounding is raised once, and then the run's own rule takes over" {
  set_time_limit(120s)
  (escalates, is_refining, temperatures) = each(
    (true, false, [1.4427, 14.427, 100.0, 100.0]),
    (true, true, [1.4427, 14.427, 100.0, 100.0]),
    (false, false, [1.4427, 0.7213, 0.7213, 0.7213]),
    (false, true, [1.4427, 1.4427, 1.4427, 1.4427]),
  )

  settings = Settings { reheating: Reheating { escalates } }
  var run = Run.new(step_up(1e-16), 0, random.new(each(1..=20)), settings)
  if is_refining { run.refine() }
  run.advance(200)
  run.change_problem(step_up(1.0))
  for at, due in [11_200, 32_200, 73_200, 154_200] {
    (step, temperature) = next_reheat(edit run)
    expect step == due and temperature.to_fixed(4) == temperatures[at].to_fixed(4)
  }
}

test "a run that was calibrated on rounding gets out once it meets a real move" {
  set_time_limit(120s)
  settings = Settings { reheating: Reheating { escalates: each(true, false) } }
  var freed = 0
  for seed in 1..=20 {
    var run = Run.new(Ripple {}, 0, random.new(seed), settings)

    // No answer is lower than 0, so the rest of the ten million steps couldn't change it.
    while run.best_cost() > 0.0 and run.progress().steps < 10_000_000 { run.advance(10_000) }
    if run.best_cost() == 0.0 { freed += 1 }
  }

  expect freed >= 15
}

test "a run that was calibrated on rounding at a cost of 0 gets out once it meets a real move" {
  set_time_limit(120s)
  problem = Ripple { ring: Ring { costs: Ripple {}.ring.costs.map(cost => cost - 0.3) } }
  settings = Settings { reheating: Reheating { escalates: each(true, false) } }
  var freed = 0
  for seed in 1..=20 {
    var run = Run.new(problem, 0, random.new(seed), settings)

    // The fourth place is the lowest, so the rest of the ten million steps couldn't change it.
    while run.best() != 3 and run.progress().steps < 10_000_000 { run.advance(10_000) }
    if run.best() == 3 { freed += 1 }
  }

  expect freed >= 15
}

test "a checkpoint keeps a real move that was met before the next reheat" {
  calibration = Calibration { samples: 2, patience: 2 }
  settings = Settings { ..brisk(), temperatures: :calibrated(calibration) }
  problem = Ring { costs: [0.3, 0.1 + 0.2, 0.1 + 0.2, 1.0, 0.1 + 0.2, 0.1 + 0.2] }
  var whole = Run.new(problem, 0, random.new(each(1..=5)), settings), hottest = 0.0
  var paused = copy whole
  for _ in 0..500 {
    whole.advance(1)
    paused.advance(1)
    for format in Format.all { paused = reloaded(paused, format) }
    expect paused.progress() == whole.progress()
    hottest = max(hottest, paused.progress().temperature)
  }

  expect hottest > 1.0
}

test "warming up pays only for its moves, and for the new best" {
  // These costs add up exactly, so there's no false alarm to pay for.
  ring = Ring { costs: [0.0, F64.epsilon(), 1.0, -1.0, 1.0, F64.epsilon()] }
  var run = Run.new(Metered { ring }, 0, random.new(1), brisk())
  run.advance(1000)
  expect run.best() == 3 and Meter.full_cost.calls.size == 2
  expect Meter.propose.calls.size == 1000 and Meter.delta.calls.size == 1000
  expect Meter.apply.calls.size == run.progress().accepted
}

test "a run warms up the same way through checkpoints" {
  ring = Ring { costs: [0.0, F64.epsilon(), 1.0, -1.0, 1.0, each(F64.epsilon(), 1.0)] }
  var whole = Run.new(ring, 0, random.new(each(1..=5)), brisk())
  var paused = copy whole
  whole.advance(1000)
  for _ in 0..1000 {
    paused.advance(1)
    for format in Format.all { paused = reloaded(paused, format) }
  }

  expect json.encode(paused.checkpoint()) == json.encode(whole.checkpoint()) and whole.best() == 3
}

// A round trip, whose cost is its length less a fixed amount.
data Trip { points: List<(F64, F64)>, less: F64 = 0.0 }

fn Trip.leg(self, from: Int, to: Int) -> F64 {
  (across, up) = (@points[from].0 - @points[to].0, @points[from].1 - @points[to].1)
  (across * across + up * up).sqrt()
}

Trip is Problem {
  State = List<Int>
  Move = (Int, Int)  // The first and last positions of a stretch to reverse.

  fn cost(self, order: List<Int>) -> F64 {
    var length = 0.0
    for at, point in order { length += @leg(point, order[(at + 1) % order.size]) }
    length - @less
  }

  fn propose(self, order: List<Int>, edit rng: Rng) -> (Int, Int)? {
    (one, other) = (1 + rng.below(order.size - 1), 1 + rng.below(order.size - 1))
    (min(one, other), max(one, other))
  }

  // For a stretch of one point, this is only rounding.
  fn delta(self, order: List<Int>, ends: (Int, Int)) -> F64 {
    (first, last) = (order[ends.0], order[ends.1])
    (before, after) = (order[ends.0 - 1], order[(ends.1 + 1) % order.size])
    @leg(before, last) + @leg(first, after) - @leg(before, first) - @leg(last, after)
  }

  fn apply(self, edit order: List<Int>, take ends: (Int, Int)) {
    order[ends.0..ends.1 + 1].reverse()
  }
}

fn Trip.by_nearest_neighbor(self) -> List<Int> {
  var order: List<Int> = [0], left = List.filled_by(@points.size - 1, at => at + 1)
  while left.find_min_by(point => @leg(order[order.size - 1], point)) is some(nearest) {
    order.push(left.remove(nearest))
  }

  order
}

test "a refining run warms up on a round trip whose cost is counted from its start" {
  set_time_limit(120s)
  seed = each(1..=20)
  var rng = random.new(seed + 1000)
  trip = Trip { points: List.filled_by(300, _ => (rng.float(), rng.float())) }
  start = trip.by_nearest_neighbor()
  var run = Run.new(Trip { ..trip, less: trip.cost(start) }, start, random.new(seed))
  run.refine()
  while run.progress().temperature <= 0.001 and run.progress().steps < 1_000_000 { run.advance(1) }
  expect run.progress().temperature > 0.001
}

type Tenths = Int where 1 <= it <= 9
type Epsilons = Int where 1 <= it <= 8
type Samples = Int where 1 <= it <= 20

// A ring on which some moves stay put, with a delta that should be 0 and is off by `error`.
data Shaky { ring: Ring, idle_tenths: Tenths, error: F64 }

Shaky is Problem {
  State = Int
  Move = (Int, F64)  // The next place, and the move's delta.

  fn cost(self, place: Int) -> F64 { @ring.cost(place) }

  fn propose(self, place: Int, edit rng: Rng) -> (Int, F64)? {
    if rng.below(10) < @idle_tenths { return (place, @error * F64(2 * rng.below(2) - 1)) }
    next = try @ring.propose(place, edit rng)
    (next, @ring.delta(place, next))
  }

  fn delta(self, _place: Int, move: (Int, F64)) -> F64 { move.1 }
  fn apply(self, edit place: Int, take move: (Int, F64)) { place = move.0 }
}

// Every real move is at least one unit, and the start costs 0, or a little more or less.
test "rounding never keeps a run colder than its real moves call for, whatever its cost" (
  idle_tenths: Tenths,
  error: Epsilons,
  start_cost: i8,
  unit_bits: i8,
  samples: Samples,
  escalates: Bool,
  is_refining: Bool,
  seed: u8,
) {
  unit = 2.0.powi(unit_bits)
  heights = two_valleys().costs.map(cost => cost - 2.0 + F64(start_cost) / 4096.0)
  ring = Ring { costs: heights.map(height => height * unit) }
  problem = Shaky { ring, idle_tenths, error: F64(error) * F64.epsilon() * unit }
  calibration = Calibration { samples }
  var run = Run.new(problem, 0, random.new(seed), Settings {
    temperatures: :calibrated(calibration),
    cooling_steps: 200,
    reheating: Reheating { patience: 20, stretch: 1, escalates },
  })

  if is_refining { run.refine() }
  while run.progress().phase == :calibrating { run.advance(1) }

  // If calibration met no real move, the run can't know better until it's reheated.
  coldest = unit / -calibration.cold_acceptance.ln()
  was_real = run.progress().temperature >= coldest
  for reheats in 1..=5 {
    while run.progress().reheats < reheats {
      if was_real and run.progress().phase == :cooling {
        expect run.progress().temperature >= 0.999 * coldest
      }

      run.advance(1)
    }

    expect run.progress().temperature >= coldest
  }
}
