// Runs whose calibrated temperatures are too low for the hills around them.
import anneal { Problem, Progress, Reheating, Run, Schedule, Settings, TemperatureRange }
import json
import math { tau }
import random { Rng }
import ../helpers { Format, reloaded }
import ../problems { Meter, Metered, Ring, restless, shallow_dip, swapped_dip }

test "a run gets out of a shallow dip, by the same path in any unit of cost" {
  set_time_limit(120s)
  seed = each(1..=20)
  scaled = Ring { costs: shallow_dip().costs.map(cost => cost * 1024.0) }
  var run = Run.new(shallow_dip(), 0, random.new(seed))
  var other = Run.new(scaled, 0, random.new(seed))
  for _ in 0..1_000_000 {
    run.advance(1)
    other.advance(1)
    expect other.current() == run.current()
  }

  expect run.best_cost() == 0.0
}

// Numbers to tune in small moves. Each has a dip near every whole number, and the lowest is at 0.
data Dials { weight: F64 = 1.0 }

fn Dials.cost_at(self, x: F64) -> F64 { @weight * x * x + 10.0 - 10.0 * (tau * x).cos() }

Dials is Problem {
  State = List<F64>
  Move = (Int, F64)  // A dial, and its new value.

  fn cost(self, dials: List<F64>) -> F64 { dials.map(x => @cost_at(x)).sum() }

  fn propose(self, dials: List<F64>, edit rng: Rng) -> (Int, F64)? {
    at = rng.below(dials.size)
    (at, dials[at] + 0.04 * rng.float() - 0.02)
  }

  fn delta(self, dials: List<F64>, turn: (Int, F64)) -> F64 {
    @cost_at(turn.1) - @cost_at(dials[turn.0])
  }

  fn apply(self, edit dials: List<F64>, take turn: (Int, F64)) { dials[turn.0] = turn.1 }
}

test "a run that only polishes its dip gets out of it" {
  set_time_limit(120s)
  var total = 0.0
  for seed in 1..=20 {
    var run = Run.new(Dials {}, List.filled(5, 3.0), random.new(seed))
    run.advance(1_000_000)
    total += run.best_cost()
  }

  expect total / 20.0 < 42.0  // The bottom of the first dip is 44.77.
}

test "a run whose weight is changed a little in every cooling gets out of its dip" {
  set_time_limit(120s)
  (first, rise) = each((1.0, 0.05), (2.0, -0.05))
  var freed = 0
  for seed in 1..=20 {
    var run = Run.new(Dials { weight: first }, List.filled(5, 3.0), random.new(seed))
    for change in 1..=20 {
      run.advance(50_000)
      run.change_problem(Dials { weight: first + rise * F64(change) })
    }

    if run.best().any(x => x < 2.5) { freed += 1 }
  }

  expect freed >= 8
}

fn dip_after(changes: Int) -> Ring {
  if changes % 2 == 0 { shallow_dip() } else { swapped_dip() }
}

test "a run gets out of a dip whose lowest place keeps being changed" {
  set_time_limit(120s)
  steps = each(5000, 1000, 50_000)
  var run = Run.new(shallow_dip(), 0, random.new(each(1..=20)))
  for change in 1..=1_000_000 / steps {
    run.advance(steps)
    run.change_problem(dip_after(change))
  }

  expect run.best_cost() == 0.0
}

// Each change replaces the answer, which counts as a new best.
test "a run whose lowest place is changed more often than its patience is never reheated" {
  set_time_limit(120s)
  var run = Run.new(shallow_dip(), 0, random.new(each(1..=20)))
  for change in 1..=2000 {
    run.advance(500)
    run.change_problem(dip_after(change))
  }

  expect run.progress() is Progress { steps: 1_000_000, phase: :settling, reheats: 0, .. }
  expect run.best_cost() == 2.0
}

test "a changed run gets out the same way through checkpoints" {
  set_time_limit(120s)
  var whole = Run.new(shallow_dip(), 0, random.new(1))
  var paused = copy whole
  for change in 1..=200 {
    whole.advance(5000)
    for _ in 0..5000 {
      paused.advance(1)
      step = paused.progress().steps
      if step % 37 == 0 { paused = reloaded(paused, Format.in_turn(step)) }
    }

    whole.change_problem(dip_after(change))
    paused.change_problem(dip_after(change))
  }

  expect json.encode(paused.checkpoint()) == json.encode(whole.checkpoint())
  expect whole.best_cost() == 0.0
}

test "a changed run that gets out pays only for its moves, its changes and its new bests" {
  var run = Run.new(Metered { ring: shallow_dip() }, 0, random.new(1), restless()), bests = 0
  for step in 1..=5000 {
    run.advance(1)
    if run.progress().last_best_step == step { bests += 1 }
    if step % 50 == 0 { run.change_problem(Metered { ring: dip_after(step / 50) }) }
  }

  expect run.best_cost() == 0.0 and Meter.full_cost.calls.size == 1 + 3 * 100 + bests
  expect Meter.propose.calls.size == 5000 and Meter.delta.calls.size == 5000
  expect Meter.apply.calls.size == run.progress().accepted
}

test "thousands of reheats stay finite, and carry on the same through checkpoints" {
  set_time_limit(120s)
  var whole = Run.new(shallow_dip(), 0, random.new(1), restless())
  var paused = copy whole
  for step in 1..=1_000_000 {
    whole.advance(1)
    expect whole.progress().temperature.is_finite()
    if step % 37 != 0 { continue }

    paused.advance(37)
    paused = reloaded(paused, Format.in_turn(step))
  }

  paused.advance(1_000_000 % 37)
  expect json.encode(paused.checkpoint()) == json.encode(whole.checkpoint())
  expect whole.best_cost() == 0.0 and whole.progress().reheats > 5000
}

test "getting out of a dip pays only for its moves, and for the new best" {
  var run = Run.new(Metered { ring: shallow_dip() }, 0, random.new(1), restless())
  run.advance(5000)
  expect run.best_cost() == 0.0 and Meter.full_cost.calls.size == 2
  expect Meter.propose.calls.size == 5000 and Meter.delta.calls.size == 5000
  expect Meter.apply.calls.size == run.progress().accepted
}

test "a trapped run is never hotter than the temperatures that were given" {
  set_time_limit(120s)
  settings = Settings { temperatures: :given(TemperatureRange { hot: 0.001, cold: 0.00001 }) }
  var run = Run.new(shallow_dip(), 0, random.new(1), settings)
  for _ in 0..1_000_000 {
    expect run.progress().temperature <= 0.001
    run.advance(1)
  }

  expect run.best_cost() == 2.0
}

test "a run whose moves are as large as a float can be stays finite" {
  cliff = Ring { costs: [0.0, each(F64.max_value(), F64.max_value() / 50.0)] }
  var run =
    Run.new(cliff, 0, random.new(1), Settings { ..restless(), schedule: each(Schedule.all) })
  var hottest = 0.0
  for _ in 0..3000 {
    run.advance(1)
    hottest = max(hottest, run.progress().temperature)
  }

  expect hottest == F64.max_value()
}

type Digits = Int where 1 <= it <= 12
type Few = Int where 1 <= it <= 3
type Tenths = Int where 1 <= it <= 9

// A dip whose floor has a second hollow, with a hill on each side and a lower place beyond them.
data Landscape {
  hollow_tenths: Tenths,
  hill_digits: Digits,
  hill_steps: Few,
  fixed_cost: i16,
  unit_bits: i8,
}

fn Landscape.ring(self) -> Ring {
  floor = [0.0, 1.0, F64(@hollow_tenths) / 10.0, 1.0]
  slope = List.filled_by(@hill_steps, at => F64(at + 1) * 10.0.powi(@hill_digits))
  costs = floor[..] + slope + [-5.0] + slope.reversed() + [1.0]
  Ring { costs: costs.map(cost => (cost + F64(@fixed_cost)) * 2.0.powi(@unit_bits)) }
}

test "a run gets out of any dip, however high the hills are around it" (
  landscape: Landscape,
  schedule: Schedule,
  heat_tenths: Tenths,
  seed: u8,
) {
  ring = landscape.ring()
  reheating = Reheating { patience: 10, heat: F64(heat_tenths) / 10.0, stretch: 1 }
  var run = Run.new(ring, 0, random.new(seed), Settings { schedule, cooling_steps: 200, reheating })
  while run.best() == 0 and run.progress().reheats < 200 { run.advance(100) }
  expect run.best_cost() == ring.costs.min()
}

// A change can be a new best, so this is long enough for a restless run to stall between two.
type Wait = Int where 20 <= it <= 150

// Each change gives every place on the dip's floor a new depth, and adds `drift` to all the costs.
test "a run gets out of any dip, however its floor is changed on the way" (
  hill_digits: Digits,
  steps: Wait,
  drift: i8,
  unit_bits: i8,
  seed: u8,
) {
  (hill, unit) = (10.0.powi(hill_digits), 2.0.powi(unit_bits))
  var costs: List<F64> = [0.0, 1.0, 0.5, hill, -5.0, hill, 0.5, 1.0], depths = random.new(seed)
  var run = Run.new(Ring { costs: costs.map(cost => cost * unit) }, 0, random.new(seed), restless())
  while run.progress().phase == :calibrating { run.advance(1) }

  var added = 0.0
  while run.best() != 4 and run.progress().steps < 20_000 {
    for place in [6, 7, 0, 1, 2] { costs[place] = depths.float() }
    added += F64(drift)
    run.change_problem(Ring { costs: costs.map(cost => (cost + added) * unit) })
    run.advance(steps)
  }

  expect run.best() == 4
}
