// This file is only here for its proofs. Generic code is proved for the types that it's given, so
// this gives it a problem whose four functions the prover knows nothing about, except that each
// gives the same result for the same arguments. A state or a move is an Int that stands for any.
import random { Rng }
import ./anneal { Problem, Run, Settings, pieces_add_up }
import ./calibration
import ./cooling

pub port User {
  cost(state: Int) pure -> F64
  propose(state: Int, rng: Rng) pure -> (Int?, Rng)
  delta(state: Int, move: Int) pure -> F64
  apply(state: Int, move: Int) pure -> Int
}

pub data Unknown {}

pub Unknown is Problem {
  State = Int
  Move = Int

  fn cost(self, state: Int) -> F64 { User.cost(state) }

  fn propose(self, state: Int, edit rng: Rng) -> Int? {
    (move, rng_after) = User.propose(state, rng)
    rng = rng_after
    move
  }

  fn delta(self, state: Int, move: Int) -> F64 { User.delta(state, move) }
  fn apply(self, edit state: Int, take move: Int) { state = User.apply(state, move) }
}

pub type Action = advance(Size) | resync | checkpoint_and_resume

// Whatever is done with a run, and even if it ends in a fault, its answer is no worse than its
// start.
pub fn answer(start: Int, rng: Rng, settings: Settings, actions: [Action]) -> Int {
  claim succeeds == User.cost(start).is_finite()
  claim if succeeds { User.cost(result) <= User.cost(start) }

  var run = Run.new(Unknown {}, start, rng, settings)
  for action in actions {
    invariant run.is_sound() and run.start_cost() == User.cost(start)

    match action {
      :advance(steps) => run.advance(steps) catch _ {}
      :resync => run.resync() catch _ {}
      :checkpoint_and_resume => run = Run.resume(Unknown {}, run.checkpoint())
    }
  }

  run.best()
}

// A checkpoint loses nothing, so a run that's resumed carries on as the original would.
pub fn resumed(run: Run<Unknown>) -> Run<Unknown> {
  claim if run.is_sound() { succeeds and identical(result, run) }

  Run.resume(Unknown {}, run.checkpoint())
}

// Any pieces leave a run just as one call of their total length does.
pub fn advance_both_ways(
  run: Run<Unknown>,
  pieces: [Size],
  total: Size,
) -> (Run<Unknown>, Run<Unknown>) {
  require total == pieces.sum()

  claim identical(result.0, result.1)

  var whole = copy run, paused = copy run
  whole.advance(total) catch _ {}
  for at, piece in pieces {
    invariant identical(paused, run.advanced(pieces[..at].sum()))

    paused.advance(piece) catch _ {}
    proof pieces_add_up(run, pieces[..at].sum(), piece)
  }

  (whole, paused)
}

// No run panics as it advances, even one from a damaged checkpoint. The prover can't follow the
// floats in the three functions that are let off.
pub fn advance_safely(edit run: Run<Unknown>, steps: Size) {
  claim never panics except [
    calibration.Sampler.add,
    calibration.temperature_for,
    cooling.Cooling.new,
  ]

  run.advance(steps) catch _ {}
}

// A step pays for one move, and only pays for the full cost if that move's delta says that it leads
// to a new best.
pub fn one_step(edit run: Run<Unknown>) {
  spec before_step = (old run).progress()

  claim User.propose.calls.size == if (old run).has_ended() { 0 } else { 1 }
  claim User.delta.calls.size == if User.propose returned (some(_), _) { 1 } else { 0 }
  claim User.apply.calls.size == run.progress().accepted - before_step.accepted
  claim User.apply.calls.size <= 1

  claim User.cost.calls.size <= 1
  claim before User.cost(_) {
    last User.delta returned delta and before_step.running_cost + delta < before_step.best_cost
  }

  run.advance(1) catch _ {}
}

// A step makes the move that was proposed or stays put, and keeps a better state if it reaches one.
pub fn take_a_move(edit run: Run<Unknown>) {
  spec was = (old run).progress()
  spec from = (old run).current()

  claim before User.propose(state, _) { state == from }
  claim before User.delta(state, move) {
    state == from and last User.propose returned (some(proposed), _) and move == proposed
  }

  claim if User.apply never called {
    run.current() == from and run.progress().running_cost == was.running_cost
  }

  claim every User.delta(_, move) returned _ {
    if User.apply called { run.current() == User.apply(from, move) }
  }

  // A move that's no worse is always made, and a worse one only during a cooling.
  claim every User.delta(_, _) returned delta {
    if delta <= 0.0 and (was.running_cost + delta).is_finite() {
      run.progress().accepted == was.accepted + 1
    }
  }

  claim every User.delta(_, _) returned delta {
    if delta > 0.0 and User.apply called { was.phase == :cooling }
  }

  // What looks like a new best is confirmed, and is kept if it is one.
  claim every User.delta(_, _) returned delta {
    if User.apply called
        and was.running_cost + delta < was.best_cost
        and User.cost(run.current()).is_finite() {
      run.progress().running_cost == User.cost(run.current())
        and run.best_cost() == min(was.best_cost, User.cost(run.current()))
    }
  }

  run.advance(1) catch _ {}
}

// The running cost is the sum of the deltas, and while that's the true cost there's no false alarm.
pub fn step_without_drift(edit run: Run<Unknown>) {
  spec was = (old run).progress()
  spec from = (old run).current()

  claim every User.delta(_, _) returned delta {
    if User.apply called and User.cost never called {
      run.progress().running_cost == was.running_cost + delta
    }
  }

  claim every User.delta(_, move) returned delta {
    if User.cost called and was.running_cost + delta == User.cost(User.apply(from, move)) {
      run.best_cost() < was.best_cost
    }
  }

  run.advance(1) catch _ {}
}

// A step only ends a run at a number that can't be compared with other costs, or if it's the last
// that can be counted.
pub fn step_or_fault(edit run: Run<Unknown>) {
  spec running_cost = (old run).progress().running_cost

  claim if not (old run).has_ended() {
    (fails :bad_delta)
      == any User.delta(_, _) returned delta {
        (running_cost + delta).is_nan() or running_cost + delta == -F64.infinity()
      }
  }

  claim if not (old run).has_ended() {
    (fails :cost_not_finite) == any User.cost(_) returned cost { not cost.is_finite() }
  }

  claim if not (old run).has_ended() and (fails :out_of_steps) {
    run.progress().steps == Size.largest()
  }

  // So a move that goes up to infinity is only forbidden, even if its delta is finite.
  claim before User.apply(_, _) {
    last User.delta returned delta and (running_cost + delta).is_finite()
  }

  run.advance(1)
}

// A run is only reheated by a settling step that found nothing, and until then it stays at 0.
pub fn step_or_reheat(edit run: Run<Unknown>) {
  spec was = (old run).progress()

  claim if run.progress().reheats != was.reheats {
    was.phase == :settling and run.best_cost() == was.best_cost
  }

  claim if was.phase == :settling and run.progress().reheats == was.reheats {
    run.progress().phase == :settling and run.progress().temperature == 0.0
  }

  run.advance(1) catch _ {}
}

// Calibration turns down every worse move, so it mustn't go on for good. Each one that it turns
// down counts toward its end, and only an improvement can set that count back.
pub fn step_while_calibrating(edit run: Run<Unknown>) {
  spec running_cost = (old run).progress().running_cost

  claim if is_calibrating(run) { is_calibrating(old run) }
  claim every User.delta(_, _) returned delta {
    if is_calibrating(run) and delta > 0.0 and (running_cost + delta).is_finite() {
      0 < run.refusals_left() < (old run).refusals_left()
    }
  }

  claim if is_calibrating(run) and run.refusals_left() > (old run).refusals_left() {
    any User.delta(_, _) returned delta { delta < 0.0 }
  }

  run.advance(1) catch _ {}
}

spec fn is_calibrating(run: Run<Unknown>) -> Bool { run.progress().phase == :calibrating }

// No delta makes a move that it allows look worse than it is, even by rounding.
pub spec fn deltas_never_overstate() -> Bool {
  every state: Int {
    every move: Int {
      User.delta(state, move) == F64.infinity()
        or User.cost(state) + User.delta(state, move) <= User.cost(User.apply(state, move))
    }
  }
}

// With such deltas, the answer is as good as every state that the run has been in.
pub fn answer_and_path(start: Int, rng: Rng, settings: Settings, steps: Size) -> (Int, List<Int>) {
  claim if succeeds and deltas_never_overstate() {
    every state in result.1 { User.cost(result.0) <= User.cost(state) }
  }

  var run = Run.new(Unknown {}, start, rng, settings), path: List<Int> = [start]
  for _ in 0..steps {
    invariant run.is_sound()
    invariant if deltas_never_overstate() {
      hides_no_best(run) and every state in path { run.best_cost() <= User.cost(state) }
    }

    step_without_hiding(edit run)
    path.push(run.current())
  }

  (run.best(), path)
}

spec fn hides_no_best(run: Run<Unknown>) -> Bool {
  run.best_cost() <= run.progress().running_cost <= User.cost(run.current())
}

fn step_without_hiding(edit run: Run<Unknown>) {
  claim if succeeds and deltas_never_overstate() and hides_no_best(old run) { hides_no_best(run) }

  spec from = run.current()
  spec running = run.progress().running_cost
  spec is_fair = deltas_never_overstate() and hides_no_best(run)
  prove every move: Int {
    if is_fair and (running + User.delta(from, move)).is_finite() {
      running + User.delta(from, move) <= User.cost(User.apply(from, move))
    }
  } by {
    sum_is_in_order(running, User.cost(from), User.delta(from, move))
  }

  run.advance(1)
  prove if is_fair { run.best_cost() <= run.progress().running_cost }
  prove if User.apply never called {
    run.current() == from and run.progress().running_cost == running
  }

  prove if is_fair and User.apply never called { hides_no_best(run) }
  prove every User.apply(_, move) returned _ {
    run.current() == User.apply(from, move)
      and (running + User.delta(from, move)).is_finite()
      and (run.progress().running_cost == running + User.delta(from, move)
        or run.progress().running_cost == User.cost(run.current()))
  }

  prove every User.apply(_, _) returned _ {
    if is_fair { hides_no_best(run) }
  }
}

proof fn sum_is_in_order(low: F64, high: F64, delta: F64) {
  claim if low <= high and (low + delta).is_finite() { low + delta <= high + delta }
}
