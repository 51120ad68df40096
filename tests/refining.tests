// Runs that are told to refine their answer.
import anneal { Progress, Reheating, Run, Schedule, Settings, TemperatureRange }
import json
import random
import ../helpers { Format, reloaded }
import ../problems { Meter, Metered, Ring, Row, along, brisk, restless, row, shallow_dip, steady }

// Advances to a step that has to be the next reheat, and returns where the run was before it.
fn reheat_by(edit run: Run<Row>, step: Int, to: F64) -> Int {
  was = run.progress()
  run.advance(step - 1 - was.steps)
  expect run.progress().reheats == was.reheats

  before = copy run.current()
  run.advance(1)
  expect run.progress().reheats == was.reheats + 1 and run.progress().temperature == to
  expect run.current() == 1 and run.progress().running_cost == 100.0
  before
}

test "a refining run is reheated a little if it gained, more if not, and less if it melted" {
  var run = along(Row {})
  run.refine()
  expect run.progress().temperature == 1.0
  expect reheat_by(edit run, step: 1010, to: 1.5) == 1
  expect reheat_by(edit run, step: 2020, to: 15.0) == 1
  expect reheat_by(edit run, step: 3030, to: 3.75) == 2
  expect run.progress() is Progress { accepted: 2, last_best_step: 1, is_refining: true, .. }
  expect Meter.full_cost.calls.size == 2
}

test "a refining run goes back to its answer, even if its deltas say that it's as good" {
  var run = along(Row { last_error: -30.0 })
  run.refine()
  for (step, to) in [(1010, 1.5), (2020, 15.0), (3030, 150.0), (4040, 1000.0), (5050, 1000.0)] {
    expect reheat_by(edit run, step, to) == 2
  }

  expect Meter.full_cost.calls.size == 2
}

test "a run that's told at a pause goes back at once, and to tell it again changes nothing" {
  var run = along(Row {})
  run.advance(500)
  was = run.progress()
  expect run.current() == 2 and not was.is_refining

  run.refine()
  expect run.current() == 1
  expect was is Progress { steps: 500, reheats: 0, phase: :cooling, .. } and was.start_cost == 200.0
  expect run.progress()
    == Progress { ..was, running_cost: 100.0, temperature: 1.0, is_refining: true }

  run.advance(100)
  saved = json.encode(run.checkpoint())
  run.refine()
  expect json.encode(run.checkpoint()) == saved
  _ = reheat_by(edit run, step: 1510, to: 10.0)
}

test "to tell a run again doesn't send it back to its answer" {
  var run = along(Row { last_error: -30.0 })
  run.refine()
  run.advance(2)
  run.refine()
  expect run.current() == 2 and run.best() == 1
}

test "a gain of exactly the temperature is getting nowhere" {
  var run = along(row(101.0, 100.0, 130.0))
  run.refine()
  _ = reheat_by(edit run, step: 1010, to: 10.0)
}

test "a best that a resync finds is a gain of the latest cooling" {
  settings = Settings {
    temperatures: :given(TemperatureRange { hot: 1000.0, cold: 1.0 }),
    cooling_steps: 1,
    reheating: Reheating { patience: 1 },
  }

  var run = Run.new(Ring { costs: [9.0, 0.0], bias: 9.0 }, 0, random.new(1), settings)
  run.refine()
  run.advance(1)
  run.resync()
  run.advance(1)
  expect run.best() == 1 and run.progress().reheats == 1 and run.progress().temperature == 1.5
}

test "a refining run gets out of a shallow dip" {
  var run = Run.new(shallow_dip(), 0, random.new(each(1..=20)))
  run.refine()

  // No answer is lower than 0, so the rest of the million steps couldn't change it.
  while run.best_cost() > 0.0 and run.progress().steps < 1_000_000 { run.advance(10_000) }
  expect run.best_cost() == 0.0
}

test "a refining run that doesn't escalate is never hotter than its hot end" {
  set_time_limit(120s)
  settings = Settings { reheating: Reheating { escalates: false } }
  var run = Run.new(shallow_dip(), 0, random.new(each(1..=20)), settings), hottest = 0.0
  run.refine()
  for _ in 0..1_000_000 {
    run.advance(1)
    hottest = max(hottest, run.progress().temperature)
  }

  expect hottest.to_fixed(6) == "0.001443" and run.best_cost() == 2.0
}

test "going back calls none of the problem's functions" {
  var run = Run.new(Metered { ring: shallow_dip() }, 3, random.new(1), brisk())
  run.advance(10)
  run.refine()
  run.advance(4990)
  expect run.progress().reheats > 5 and Meter.full_cost.calls.size == 1
  expect Meter.propose.calls.size == 5000 and Meter.delta.calls.size == 5000
  expect Meter.apply.calls.size == run.progress().accepted
}

test "a refining run that has ended fails when it's told again" {
  var run = Run.new(Ring { costs: [2.0, 0.0 / 0.0] }, 0, random.new(1))
  run.refine()
  expect run.advance(1) fails :bad_delta
  expect run.refine() fails :bad_delta
}

test "a reheat goes back even if its step ends the run" {
  settings = Settings { ..steady(1.0), cooling_steps: 1, reheating: Reheating { patience: 1 } }
  var run = Run.new(Ring { costs: [0.0, 0.0, 0.0 / 0.0] }, 0, random.new(1), settings)
  run.refine()
  run.advance(1)
  expect run.current() == 1
  expect run.advance(1) fails :bad_delta
  expect run.progress().reheats == 1 and run.current() == 0
}

test "a run that's told while it's calibrating carries on the same through checkpoints" {
  set_time_limit(120s)
  var whole = Run.new(shallow_dip(), 0, random.new(each(1..=3)), restless())
  whole.advance(5)
  whole.refine()
  expect whole.progress() is Progress { phase: :calibrating, is_refining: true, .. }

  var paused = copy whole
  whole.advance(100_000 - 5)
  for step in 6..=100_000 {
    paused.advance(1)
    if step % 37 == 0 { paused = reloaded(paused, Format.in_turn(step)) }
  }

  expect json.encode(paused.checkpoint()) == json.encode(whole.checkpoint())
  expect whole.best_cost() == 0.0 and paused.progress().is_refining
}

type Costs = List<i8> where it.size > 0
type Pause = Int where 0 <= it <= 40

test "wrong deltas and checkpoints never keep a refining run from its answer" (
  costs: Costs,
  bias: i8,
  told_at: Pause,
  seed: u8,
) {
  problem = Ring { costs: costs.map(cost => F64(cost) / 10.0), bias: F64(bias) / 10.0 }
  settings = Settings { ..brisk(), cooling_steps: 3, schedule: each(Schedule.all) }
  var whole = Run.new(problem, 0, random.new(seed), settings)
  whole.advance(told_at)
  whole.refine()
  var paused = copy whole
  whole.advance(60)
  for step in 0..60 {
    reheats = paused.progress().reheats
    paused = reloaded(paused, Format.in_turn(step))
    paused.advance(1)
    if paused.progress().reheats > reheats {
      expect paused.current() == paused.best()
      expect paused.progress().running_cost == problem.costs[paused.best()]
    }
  }

  expect json.encode(paused.checkpoint()) == json.encode(whole.checkpoint())
  expect whole.best_cost() <= problem.costs[0]
}
