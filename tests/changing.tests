// Runs that are handed a changed problem.
import anneal { Checkpoint, Mismatch, Problem, Progress, Refusal, Run, Settings }
import json
import random { Rng }
import ../helpers { Format, reloaded, reread }
import ../problems {
  Meter, Metered, Ring, Row, along, brisk, restless, row, shallow_dip, two_valleys,
}

const original = Row {}

// It's at the third place, and its answer is the second.
fn halfway() -> Run<Row> {
  var run = along(original)
  run.advance(500)
  expect run.current() == 2 and run.best() == 1 and run.progress().last_best_step == 1
  run
}

// Advances to the first reheat, which has to be at step 1,010, and returns its temperature.
fn first_reheat(edit run: Run<Row>) -> F64 {
  run.advance(1009 - run.progress().steps)
  expect run.progress().reheats == 0
  run.advance(1)
  expect run.progress().reheats == 1
  run.progress().temperature
}

test "a changed run has new costs, and keeps its place" {
  var run = halfway()
  was = run.progress()
  run.change_problem(row(200.0, 110.0, 160.0))
  expect run.current() == 2 and run.best() == 1 and run.problem() == row(200.0, 110.0, 160.0)
  expect run.progress() == Progress { ..was, running_cost: 160.0, best_cost: 110.0 }
  expect was is Progress { steps: 500, accepted: 2, phase: :cooling, .. }
  expect was.temperature.to_fixed(2) == "31.62"
  expect first_reheat(edit run) == 500.0
}

test "a current state that's now cheaper is the answer, even after a change back" {
  var run = halfway()
  run.change_problem(row(200.0, 150.0, 120.0))
  expect run.best() == 2 and run.best_cost() == 120.0 and run.progress().last_best_step == 500
  run.change_problem(original)
  expect run.best() == 2 and run.best_cost() == 130.0
}

test "a state that now ties with the answer doesn't replace it" {
  var run = halfway()
  run.change_problem(row(each(200.0, 140.0), 140.0, 140.0))
  expect run.best() == 1 and run.best_cost() == 140.0 and run.progress().last_best_step == 1
}

test "the next step uses the new problem" {
  var run = along(original, hot: 1.0)
  run.advance(500)
  expect run.current() == 1
  run.change_problem(row(200.0, 100.0, 40.0))
  expect run.best() == 1 and run.best_cost() == 100.0
  run.advance(1)
  expect run.best() == 2 and run.best_cost() == 40.0
}

test "a refining run goes on refining, and a change isn't a gain" {
  var run = along(original)
  run.refine()
  run.advance(500)
  var unchanged = copy run
  expect run.current() == 1
  run.change_problem(row(200.0, 50.0, 130.0))
  expect run.progress().is_refining
  expect first_reheat(edit run) == 10.0 and first_reheat(edit unchanged) == 1.5
}

test "a change with a cost that isn't finite is refused, and leaves no trace" {
  var run = halfway()
  var unoffered = copy run
  for bad in [F64.infinity(), 0.0 / 0.0, -F64.infinity()] {
    for problem in [row(200.0, 100.0, bad), row(200.0, bad, 130.0), row(bad, 100.0, 130.0)] {
      expect run.change_problem(problem) fails Refusal.not_finite
    }
  }

  expect run.problem() == original
  run.advance(5000)
  unoffered.advance(5000)
  expect json.encode(run.checkpoint()) == json.encode(unoffered.checkpoint())
}

test "after a fault, a change fails with that fault" {
  var run = along(Row { ..original, last_error: 0.0 / 0.0 })
  expect run.advance(500) fails :bad_delta
  expect run.change_problem(row(200.0, each(110.0, 0.0 / 0.0), 160.0)) fails :bad_delta
  expect run.best() == 1 and run.best_cost() == 100.0 and run.progress().steps == 2
  expect run.problem().costs == original.costs
}

test "the start is costed anew, and is the answer if it's now the cheapest" {
  var run = halfway()
  (problem, best, last_best_step) = each(
    (row(300.0, 100.0, 130.0), 1, 1),
    (row(50.0, 100.0, 130.0), 0, 500),
    (row(50.0, 100.0, 60.0), 0, 500),
    (row(50.0, 100.0, 50.0), 2, 500),
    (row(200.0, 300.0, 400.0), 0, 500),
  )

  run.change_problem(problem)
  now = run.progress()
  expect run.best() == best and now.best_cost == problem.costs[best]
  expect now.start_cost == problem.costs[0] and now.last_best_step == last_best_step
  expect run.current() == 2 and now.running_cost == problem.costs[2]
}

test "a change pays for three full costs, and calls nothing else" {
  var run = Run.new(Metered { ring: two_valleys() }, 2, random.new(1))
  run.change_problem(Metered { ring: shallow_dip() })
  expect Meter.full_cost.calls.size == 1 + 3
  expect Meter.propose never called and Meter.delta never called and Meter.apply never called
}

test "a change to the same problem changes nothing if the deltas are exact" {
  var whole = Run.new(two_valleys(), 2, random.new(each(1..=5)), brisk())
  var changed = copy whole
  for _ in 0..500 {
    whole.advance(1)
    changed.advance(1)
    changed.change_problem(two_valleys())
    expect json.encode(changed.checkpoint()) == json.encode(whole.checkpoint())
  }
}

test "a run that's changed in every cooling still gets out of its dip" {
  var run = Run.new(shallow_dip(), 0, random.new(each(1..=20)), restless())
  drift = each(-7.0, 7.0)
  for change in 1..=200 {
    run.advance(50)
    run.change_problem(Ring { costs: shallow_dip().costs.map(cost => cost + drift * F64(change)) })
  }

  expect run.best() == 3
}

test "a changed run resumes with its new problem, and carries on the same" {
  problem = row(200.0, 110.0, 160.0)
  var whole = halfway()
  whole.change_problem(problem)
  saved = reread(whole.checkpoint(), :json)
  expect Run.resume(original, saved) fails Mismatch {}

  var paused = Run.resume(problem, saved)
  whole.advance(5000)
  for step in 1..=5000 {
    paused.advance(1)
    if step % 37 == 0 {
      paused = Run.resume(problem, reread(paused.checkpoint(), Format.in_turn(step)))
    }
  }

  expect json.encode(paused.checkpoint()) == json.encode(whole.checkpoint())
}

test "a checkpoint is refused if the problem gives its start another cost" {
  saved = reread(halfway().checkpoint(), each(Format.all))
  for first in [50.0, 150.0, 250.0, F64.infinity(), 0.0 / 0.0] {
    expect Run.resume(row(first, 100.0, 130.0), saved) fails Mismatch {}
  }

  expect Run.resume(original, saved).progress().start_cost == 200.0
}

test "resuming doesn't notice another cost for the current state" {
  run = Run.resume(row(200.0, 100.0, 160.0), halfway().checkpoint())
  expect run.current() == 2 and run.progress().running_cost == 130.0
}

test "after a change to the start's cost alone, only the new problem resumes" {
  problem = row(250.0, 100.0, 130.0)
  var run = halfway()
  run.change_problem(problem)
  saved = reread(run.checkpoint(), each(Format.all))
  resumed = Run.resume(problem, saved)
  expect resumed.progress().start_cost == 250.0 and resumed.best_cost() == 100.0
  expect Run.resume(original, saved) fails Mismatch {}
}

type Leg = Int where 0 <= it <= 20

// Some steps, and then a change to this problem.
data Change { steps: Leg, costs: [i8; 5], bias: i8 }

fn Change.ring(self) -> Ring {
  Ring { costs: @costs.map(cost => F64(cost) / 10.0), bias: F64(@bias) / 10.0 }
}

type Changes = List<Change> where it.size <= 6

test "wrong deltas and checkpoints never spoil a change" (changes: Changes, seed: u8) {
  settings = Settings { ..brisk(), cooling_steps: 3 }
  var whole = Run.new(Ring { costs: [2.0, 3.0, 0.0, 5.0, 1.0] }, 0, random.new(seed), settings)
  if each(false, true) { whole.refine() }
  var paused = copy whole
  for change in changes {
    whole.advance(change.steps)
    for step in 0..change.steps {
      paused.advance(1)
      paused = reloaded(paused, Format.in_turn(step))
    }

    problem = change.ring()
    whole.change_problem(problem)
    paused.change_problem(problem)
    expect json.encode(paused.checkpoint()) == json.encode(whole.checkpoint())
    expect whole.best_cost() == problem.costs[whole.best()]
      and whole.best_cost() <= problem.costs[0]
  }
}

// A seat is empty at the start, which JSON writes as `null`.
data Seat { empty_cost: F64 }

Seat is Problem {
  State = Int?
  Move = Int

  fn cost(self, guest: Int?) -> F64 {
    if guest is none { @empty_cost } else { 0.0 }
  }

  fn propose(self, _guest: Int?, edit _rng: Rng) -> Int? { 1 }
  fn delta(self, guest: Int?, _next: Int) -> F64 { -@cost(guest) }
  fn apply(self, edit guest: Int?, take next: Int) { guest = next }
}

test "a start that's none isn't lost in a checkpoint" {
  var run = Run.new(Seat { empty_cost: 1.0 }, none, random.new(1))
  run.advance(1)
  expect run.best() == 1
  run = Run.resume(run.problem(), json.decode<Checkpoint<Int?>>(json.encode(run.checkpoint())))
  run.change_problem(Seat { empty_cost: -1.0 })
  expect run.best() is none and run.best_cost() == -1.0
}
