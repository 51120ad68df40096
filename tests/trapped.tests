// Runs whose calibrated temperatures are too low for the hills around them.
import anneal { Checkpoint, Problem, Reheating, Run, Settings }
import bytes
import json
import math { tau }
import random { Rng }
import ../problems { Ring, shallow_dip }

// Is reheated about every hundred steps.
fn restless() -> Settings {
  Settings { cooling_steps: 100, reheating: Reheating { patience: 10, stretch: 1 } }
}

test "a run gets out of a shallow dip, by the same path in any unit of cost" {
  set_time_limit(120s)
  seed = each(1..=20)
  scaled = Ring { costs: shallow_dip().costs.map(cost => cost * 1024.0) }
  var run = Run.new(shallow_dip(), 0, random.new(seed))
  var other = Run.new(scaled, 0, random.new(seed))
  for _ in 0..1_000_000 {
    run.advance(1)
    other.advance(1)
    expect other.current() == run.current()
  }

  expect run.best_cost() == 0.0
}

// Numbers to tune in small moves. Each has a dip near every whole number, and the lowest is at 0.
data Dials {}

fn dial_cost(x: F64) -> F64 { x * x + 10.0 - 10.0 * (tau * x).cos() }

Dials is Problem {
  State = List<F64>
  Move = (Int, F64)  // A dial, and its new value.

  fn cost(self, dials: List<F64>) -> F64 { dials.map(dial_cost).sum() }

  fn propose(self, dials: List<F64>, edit rng: Rng) -> (Int, F64)? {
    at = rng.below(dials.size)
    (at, dials[at] + 0.04 * rng.float() - 0.02)
  }

  fn delta(self, dials: List<F64>, turn: (Int, F64)) -> F64 {
    dial_cost(turn.1) - dial_cost(dials[turn.0])
  }

  fn apply(self, edit dials: List<F64>, take turn: (Int, F64)) { dials[turn.0] = turn.1 }
}

test "a run that only polishes its dip gets out of it" {
  set_time_limit(120s)
  var total = 0.0
  for seed in 1..=20 {
    var run = Run.new(Dials {}, List.filled(5, 3.0), random.new(seed))
    run.advance(1_000_000)
    total += run.best_cost()
  }

  expect total / 20.0 < 42.0  // The bottom of the first dip is 44.77.
}

test "thousands of reheats stay finite, and carry on the same through checkpoints" {
  set_time_limit(120s)
  var whole = Run.new(shallow_dip(), 0, random.new(1), restless())
  var paused = copy whole
  for step in 1..=1_000_000 {
    whole.advance(1)
    expect whole.progress().temperature.is_finite()
    if step % 37 != 0 { continue }

    paused.advance(37)
    loaded = if step % 2 == 0 {
      json.try_decode<Checkpoint<Int>>(json.encode(paused.checkpoint()))
    } else {
      bytes.try_decode<Checkpoint<Int>>(bytes.encode(paused.checkpoint()))
    }

    paused = Run.resume(shallow_dip(), loaded else panic("a checkpoint reads back"))
  }

  paused.advance(1_000_000 % 37)
  expect json.encode(paused.checkpoint()) == json.encode(whole.checkpoint())
  expect whole.best_cost() == 0.0 and whole.progress().reheats > 5000
}
