import json
import random
import ./helpers { Format, reloaded }
import ./problems { Meter, Metered, Ring, Stairs, Trap, brisk, steady, two_valleys }

type Costs = List<i8> where it.size > 0

fn ring(costs: Costs, bias: i8) -> Ring {
  Ring { costs: costs.map(cost => F64(cost) / 10.0), bias: F64(bias) / 10.0 }
}

// All that a run holds apart from its problem, including its random state.
fn saved(run: Run<Ring>) -> Text { json.encode(run.checkpoint()) }

test "a run that hasn't advanced answers with its start" {
  run = Run.new(two_valleys(), 1, random.new(1), steady(1.0))
  expect run.best() == 1 and run.current() == 1 and run.best_cost() == 3.0
  expect run.problem() == two_valleys()
}

test "a run climbs a hill to reach a lower valley" {
  var run = Run.new(two_valleys(), 0, random.new(1), steady(2.0))
  run.advance(1000)
  expect run.best() == 4 and run.best_cost() == 0.0
}

test "a worse move is accepted with a chance of e^(-delta / temperature)" {
  rise = each(0.5, 2.0, 6.0)
  var run = Run.new(Stairs { rise }, 0, random.new(1), steady(2.0))
  run.advance(20_000)
  expect (F64(run.current()) / 20_000.0 - (-rise / 2.0).exp()).abs() < 0.01
}

test "a move that's no worse is always accepted, and a tie isn't a new best" {
  var downhill = Run.new(Stairs { rise: -1.0 }, 0, random.new(1), steady(1.0))
  downhill.advance(50)
  expect downhill.best() == 50 and downhill.progress().last_best_step == 50

  var level = Run.new(Stairs { rise: 0.0 }, 0, random.new(1), steady(1.0))
  level.advance(50)
  expect level.current() == 50 and level.best() == 0
}

test "a step with no move still counts" {
  var run = Run.new(Ring { costs: [7.0] }, 0, random.new(1), steady(1.0))
  run.advance(30)
  expect run.progress() is Progress { steps: 30, accepted: 0, last_best_step: 0, .. }
}

test "wrong deltas never make the answer worse" (costs: Costs, bias: i8, seed: u8) {
  problem = ring(costs, bias)
  var run = Run.new(problem, 0, random.new(seed), each(steady(3.0), brisk()))
  var lowest = problem.costs[0]
  for _ in 0..100 {
    run.advance(1)
    expect run.best_cost() == problem.costs[run.best()] and run.best_cost() <= lowest
    lowest = run.best_cost()
  }
}

test "pieces give what one call does" (costs: Costs, bias: i8, seed: u8, pieces: List<u8>) {
  var whole = Run.new(ring(costs, bias), 0, random.new(seed), each(steady(3.0), brisk()))
  var paused = copy whole
  whole.advance(pieces.sum(Int))
  for piece in pieces { paused.advance(piece) }
  expect saved(paused) == saved(whole)
}

test "the full cost is only asked for the start and each new best" {
  var run = Run.new(Metered { ring: two_valleys() }, 2, random.new(1), steady(2.0)), bests = 0
  for at in 1..=1000 {
    run.advance(1)
    if run.progress().last_best_step == at { bests += 1 }
  }

  expect bests >= 2 and Meter.full_cost.calls.size == 1 + bests
}

test "a long call pays once for each move, through calibration, cooling and reheats" {
  var run = Run.new(Metered { ring: two_valleys() }, 4, random.new(1), brisk())
  run.advance(5000)
  end = run.progress()
  expect end.reheats > 5 and 0 < end.accepted < 5000
  expect Meter.propose.calls.size == 5000 and Meter.delta.calls.size == 5000
  expect Meter.apply.calls.size == end.accepted
  expect Meter.full_cost.calls.size == 1  // It started at the lowest place.
}

test "a resync pays for one full cost and a resume for two, and reading a run is free" {
  problem = Metered { ring: two_valleys() }
  var run = Run.new(problem, 0, random.new(1))
  run.resync()
  expect Meter.full_cost.calls.size == 2

  run = Run.resume(problem, run.checkpoint())
  expect run.best_cost() == 2.0 and run.progress().best_cost == 2.0
  expect Meter.full_cost.calls.size == 4 and Meter.propose never called
}

test "a false alarm corrects the running cost" {
  var run = Run.new(Ring { costs: [0.0, 1.0], bias: -2.0 }, 0, random.new(1), steady(1.0))
  run.advance(1)
  expect run.current() == 1 and run.progress().running_cost == 1.0 and run.best() == 0
}

test "a tie isn't a new best at a false alarm or a resync" {
  var run = Run.new(Ring { costs: [1.0, 1.0], bias: each(-1.0, 0.0) }, 0, random.new(1), brisk())
  run.advance(1)
  expect run.current() == 1 and run.best() == 0 and run.progress().last_best_step == 0
  run.resync()
  expect run.current() == 1 and run.best() == 0 and run.progress().last_best_step == 0
}

test "an improvement is kept, however small it is" {
  lower = 1.0 - F64.epsilon() / 2.0
  var run = Run.new(Ring { costs: [1.0, lower] }, 0, random.new(1), each(steady(1.0), brisk()))
  run.advance(1)
  expect run.best() == 1 and run.best_cost() == lower
}

test "resync finds a best that upward drift was hiding" {
  var run = Run.new(Ring { costs: [1.0, 0.0], bias: 1.0 }, 0, random.new(1), steady(1.0))
  run.advance(1)
  expect run.current() == 1 and run.best() == 0
  run.resync()
  expect run.best() == 1 and run.best_cost() == 0.0 and run.progress().running_cost == 0.0
  expect run.progress().last_best_step == 1
}

test "resync changes nothing if the deltas are exact" {
  var whole = Run.new(two_valleys(), 2, random.new(1), brisk())
  var resynced = copy whole
  for _ in 0..100 {
    whole.advance(1)
    resynced.advance(1)
    resynced.resync()
    expect saved(resynced) == saved(whole)
  }
}

test "a start whose cost isn't finite is refused" {
  cost = each(0.0 / 0.0, F64.infinity(), -F64.infinity())
  expect Run.new(Ring { costs: [cost] }, 0, random.new(1), steady(1.0)) fails :cost_not_finite
}

test "an infinite delta forbids its move, however hot the run is" {
  walled = Ring { costs: [1.0, F64.infinity(), 0.0, F64.infinity()] }
  var run = Run.new(walled, 0, random.new(1), steady(F64.max_value()))
  run.advance(100)
  expect run.progress() is Progress { steps: 100, accepted: 0, .. }
}

test "a bad delta ends the run for good, and leaves its answer" {
  bad = each(0.0 / 0.0, -F64.infinity())
  var run = Run.new(Ring { costs: [2.0, 1.0, bad, 1.0] }, 0, random.new(1), steady(1.0))
  expect run.advance(100) fails :bad_delta
  expect run.best_cost() == 1.0 and run.current() != 2

  stopped = run.progress()
  expect run.advance(each(0, 100)) fails :bad_delta
  expect run.resync() fails :bad_delta
  expect run.progress() == stopped and stopped.steps < 100
}

test "a finite delta that overflows the cost upward is only forbidden" {
  (settings, phase) = each((steady(F64.max_value()), Phase.cooling), (brisk(), Phase.calibrating))
  var run = Run.new(Stairs { rise: F64.max_value() }, 1, random.new(1), settings)
  run.advance(100)
  expect run.progress() is Progress { steps: 100, accepted: 0, .. }
  expect run.progress().phase == phase  // A forbidden move isn't a sample.
}

test "a finite delta that overflows the cost downward is a fault, whose step is counted" {
  var run = Run.new(Stairs { rise: -F64.max_value() }, 0, random.new(1), steady(1.0))
  expect run.advance(100) fails :bad_delta
  expect run.progress() is Progress { steps: 2, accepted: 1, .. }
  expect run.current() == 1 and run.best() == 1 and run.best_cost() == -F64.max_value()
}

test "nothing changes a run that has ended, even if drift was hiding a best" {
  problem = Ring { costs: [2.0, 1.0, 0.0 / 0.0, 1.0], bias: 1.0 }
  var run = Run.new(problem, 0, random.new(1), steady(100.0))
  expect run.advance(100) fails :bad_delta
  expect problem.cost(run.current()) < run.best_cost()

  stopped = saved(run)
  if each(true, false) { run = reloaded(run, :json) }

  expect run.resync() fails :bad_delta
  expect run.refine() fails :bad_delta
  expect run.change_problem(two_valleys()) fails :bad_delta
  expect run.advance(100) fails :bad_delta
  expect saved(run) == stopped
}

test "a state whose full cost isn't finite never becomes the answer" {
  actual = each(0.0 / 0.0, F64.infinity(), -F64.infinity())
  var run = Run.new(Trap { actual }, false, random.new(1), steady(1.0))
  expect run.advance(10) fails :cost_not_finite
  expect not run.best() and run.best_cost() == 0.0 and run.progress().steps == 1
}

test "a resync that meets a cost that isn't finite ends the run" {
  actual = each(0.0 / 0.0, F64.infinity(), -F64.infinity())
  var run = Run.new(Trap { actual, claimed: 0.0 }, false, random.new(1), steady(1.0))
  run.advance(1)
  expect run.resync() fails :cost_not_finite
  expect run.advance(10) fails :cost_not_finite
  expect not run.best() and run.best_cost() == 0.0 and run.progress().steps == 1
}

test "a run that has cooled down takes no more worse moves" {
  range = TemperatureRange { hot: 10.0, cold: 1.0 }
  settings = Settings {
    temperatures: :given(range),
    schedule: each(Schedule.all),
    cooling_steps: 100,
  }

  var run = Run.new(Stairs { rise: 1.0 }, 0, random.new(1), settings)
  run.advance(99)
  expect run.progress().phase == :cooling and 1.0 < run.progress().temperature < 1.1

  run.advance(1)
  reached = run.current()
  run.advance(500)
  expect run.progress().phase == :settling and run.current() == reached and reached > 50
}

test "a run takes no worse move until it has its samples, and then starts hot" {
  var run = Run.new(Stairs { rise: 3.0 }, 0, random.new(1))
  run.advance(199)
  expect run.progress() is Progress { phase: :calibrating, accepted: 0, .. }

  run.advance(1)
  expect run.progress().phase == :cooling
  expect ((-3.0 / run.progress().temperature).exp() - 0.5).abs() < 1e-12
}

test "a run that starts on a plateau walks until it finds moves to measure" {
  var costs = List.filled(21, 5.0)
  costs[10] = 1.0
  var run = Run.new(Ring { costs }, 0, random.new(1), brisk())
  run.advance(9)
  expect run.progress() is Progress { phase: :calibrating, accepted: 9, .. }

  run.advance(2000)
  expect run.progress().phase != :calibrating and run.best() == 10
}

test "forbidden moves don't raise the temperature" {
  var run = Run.new(Ring { costs: [0.0, 3.0, F64.infinity()] }, 0, random.new(1))
  while run.progress().phase == :calibrating { run.advance(1) }
  expect ((-3.0 / run.progress().temperature).exp() - 0.5).abs() < 1e-12
}

test "the unit of cost makes no difference to the search" {
  scale = each(2.0.powi(-200), 2.0.powi(200))
  scaled = Ring { costs: two_valleys().costs.map(cost => cost * scale) }
  var run = Run.new(two_valleys(), 0, random.new(1)), other = Run.new(scaled, 0, random.new(1))
  run.advance(5000)
  other.advance(5000)
  expect run.best() == 4 and other.best() == 4
  expect other.progress().accepted == run.progress().accepted
}

test "reheating frees a run that cooled too fast" {
  range = TemperatureRange { hot: 4.0, cold: 0.1 }
  hasty = Settings { temperatures: :given(range), cooling_steps: 1, reheating: none }
  var stuck = Run.new(two_valleys(), 0, random.new(1), hasty)
  stuck.advance(20_000)
  expect stuck.best() == 0 and stuck.progress().reheats == 0

  var freed =
    Run.new(two_valleys(), 0, random.new(1), Settings { ..hasty, reheating: Reheating {} })
  freed.advance(20_000)
  expect freed.best() == 4 and freed.progress().reheats > 0
}

test "a run that keeps improving isn't reheated" {
  var run = Run.new(Stairs { rise: -1.0 }, 0, random.new(1), brisk())
  run.advance(1000)
  expect run.progress() is Progress { phase: :settling, reheats: 0, .. }
}

test "false alarms don't put off a reheat" {
  var run = Run.new(Ring { costs: [0.0, 0.0], bias: -1.0 }, 0, random.new(1), brisk())
  run.advance(30)
  expect run.progress().reheats == 1
}

test "a run that's saved and loaded at every step carries on the same" (
  costs: Costs,
  bias: i8,
  seed: u8,
) {
  problem = ring(costs, bias)
  settings = Settings { ..brisk(), schedule: each(Schedule.all) }
  var whole = Run.new(problem, 0, random.new(seed), settings)
  var paused = copy whole
  whole.advance(60)
  for at in 0..60 {
    paused.advance(1)
    paused = reloaded(paused, Format.in_turn(at))
  }

  expect saved(paused) == saved(whole)
  expect paused.progress() == whole.progress() and paused.current() == whole.current()
}

test "a checkpoint keeps the settings and a fault" {
  problem = Ring { costs: [2.0, 0.0 / 0.0] }
  var run = Run.new(problem, 0, random.new(1), Settings { ..steady(1.0), reheating: none })
  expect run.advance(1) fails :bad_delta
  var resumed = reloaded(run, :json)
  expect resumed.search.thermostat == run.search.thermostat
  expect resumed.advance(0) fails :bad_delta
}

test "a checkpoint is refused if the problem gives its answer another cost" {
  run = Run.new(Ring { costs: [2.0] }, 0, random.new(1))
  other = Ring { costs: [each(1.0, 3.0, 0.0 / 0.0)] }
  expect Run.resume(other, run.checkpoint()) fails Mismatch {}
}

test "a checkpoint is refused if its answer has been changed" {
  text = saved(Run.new(two_valleys(), 0, random.new(1)))
  changed = each(
    text.replace(`"best":0`, `"best":2`),
    text.replace(`"best":0,"best_cost":2`, `"best":2,"best_cost":5`),
  )

  expect Run.resume(two_valleys(), json.decode<Checkpoint<Int>>(changed)) fails Mismatch {}
}

test "a checkpoint with an impossible number isn't read" {
  (field, bad) = each(
    ("steps", "-1"),
    ("last_best_step", "9"),
    ("running_cost", `"NaN"`),
    ("count", "-1"),
    ("mean", `"NaN"`),
    ("smallest", "-1"),
  )

  text = saved(Run.new(two_valleys(), 0, random.new(1)))
  (head, rest) = text.cut_text("\"{field}\":")
  value_and_tail = rest else panic("the field is saved")
  tail = value_and_tail[value_and_tail.find_in(ascii_set(",}")) else panic("the value ends")..]
  expect json.try_decode<Checkpoint<Int>>("{head}\"{field}\":{bad}{tail}") is none
}

test "each failure says what went wrong" {
  expect "{Fault.cost_not_finite}" == "the full cost of a state is NaN or infinite"
  expect "{Fault.bad_delta}" == "a move's delta is NaN, or takes the cost to minus infinity"
  expect "{Fault.out_of_steps}" == "the run has counted 2^56 steps, which is the most that it can"
  expect "{Mismatch {}}" == "the checkpoint's costs don't match this problem"
  expect "{Refusal.not_finite}"
    == "the new cost of the start, the answer or the current state is NaN or infinite"
  expect "{Refusal.start_unknown}"
    == "an earlier release didn't save this run's start, so call restore_start"
}
