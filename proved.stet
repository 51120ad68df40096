// This file is only here for its proofs. Generic code is proved for the types that it's given, so
// this gives it a problem whose four functions the prover knows nothing about, except that each
// gives the same result for the same arguments. A state or a move is an Int that stands for any.
import random { Rng }
import ./anneal { Problem, Progress, Run, Settings, pieces_add_up }
import ./calibration
import ./cooling

// A run's problem can be changed, so an Int stands for any version of the four functions.
pub port Versions {
  cost(version: Int, state: Int) pure -> F64
  propose(version: Int, state: Int, rng: Rng) pure -> (Int?, Rng)
  delta(version: Int, state: Int, move: Int) pure -> F64
  apply(version: Int, state: Int, move: Int) pure -> Int
}

pub data Versioned { version: Int }

pub Versioned is Problem {
  State = Int
  Move = Int

  fn cost(self, state: Int) -> F64 { Versions.cost(@version, state) }

  fn propose(self, state: Int, edit rng: Rng) -> Int? {
    (move, rng_after) = Versions.propose(@version, state, rng)
    rng = rng_after
    move
  }

  fn delta(self, state: Int, move: Int) -> F64 { Versions.delta(@version, state, move) }
  fn apply(self, edit state: Int, take move: Int) { state = Versions.apply(@version, state, move) }
}

pub type Action = advance(Size) | resync | refine | checkpoint_and_resume

// The main law. Whatever is done with a run, whether or not its problem is changed, and even if it
// ends in a fault, the costs that it reports are by the latest problem that it took, and by that
// its answer is no worse than its start.
pub fn after_changes(
  first: Versioned,
  start: Int,
  rng: Rng,
  settings: Settings,
  actions: [(Action, Versioned?)],
) -> (Versioned, Run<Versioned>) {
  claim succeeds == first.cost(start).is_finite()
  claim if succeeds {
    result.0.cost(result.1.best()) <= result.0.cost(start)
      and result.1.progress().best_cost == result.0.cost(result.1.best())
      and result.1.progress().start_cost == result.0.cost(start)
  }

  var run = Run.new(first, start, rng, settings), latest = first
  for (action, change) in actions {
    invariant run.problem() == latest and run.is_sound()
    invariant run.starts_at(start) and run.start_cost() == latest.cost(start)

    match action {
      :advance(steps) => run.advance(steps) catch _ {}
      :resync => run.resync() catch _ {}
      :refine => run.refine() catch _ {}
      :checkpoint_and_resume => run = Run.resume(latest, run.checkpoint())
    }

    if change is some(problem) {
      run.change_problem(problem) catch _ { continue }
      latest = problem
    }
  }

  (latest, run)
}

// Whatever problem a checkpoint is resumed with, if it has its start then the run reports that
// start's real cost, and its answer is no worse, however far it's advanced.
pub fn resumed_with(problem: Versioned, saved: Run<Versioned>, steps: Size) -> Run<Versioned> {
  claim if succeeds and saved.start() is some(start) {
    result.progress().start_cost == problem.cost(start)
      and problem.cost(result.best()) <= problem.cost(start)
  }

  var run = Run.resume(problem, saved.checkpoint())
  run.advance(steps) catch _ {}
  run
}

// A change only calls the new problem's full cost function, and at most three times.
pub fn change_cheaply(edit run: Run<Versioned>, problem: Versioned) {
  claim Versions.cost.calls.size <= 3
  claim before Versions.cost(version, _) { version == problem.version }
  claim Versions.propose never called
  claim Versions.delta never called and Versions.apply never called
  claim never panics

  run.change_problem(problem) catch _ {}
}

// The laws below are about a problem that isn't changed, so one version is enough.
pub port User {
  cost(state: Int) pure -> F64
  propose(state: Int, rng: Rng) pure -> (Int?, Rng)
  delta(state: Int, move: Int) pure -> F64
  apply(state: Int, move: Int) pure -> Int
}

pub data Unknown {}

pub Unknown is Problem {
  State = Int
  Move = Int

  fn cost(self, state: Int) -> F64 { User.cost(state) }

  fn propose(self, state: Int, edit rng: Rng) -> Int? {
    (move, rng_after) = User.propose(state, rng)
    rng = rng_after
    move
  }

  fn delta(self, state: Int, move: Int) -> F64 { User.delta(state, move) }
  fn apply(self, edit state: Int, take move: Int) { state = User.apply(state, move) }
}

// A checkpoint loses nothing, so a run that's resumed carries on as the original would.
pub fn resumed(run: Run<Unknown>) -> Run<Unknown> {
  claim if run.is_sound() { succeeds and identical(result, run) }

  Run.resume(Unknown {}, run.checkpoint())
}

// Any pieces leave a run just as one call of their total length does.
pub fn advance_both_ways(
  run: Run<Unknown>,
  pieces: [Size],
  total: Size,
) -> (Run<Unknown>, Run<Unknown>) {
  require total == pieces.sum()

  claim identical(result.0, result.1)

  var whole = copy run, paused = copy run
  whole.advance(total) catch _ {}
  for at, piece in pieces {
    invariant identical(paused, run.advanced(pieces[..at].sum()))

    paused.advance(piece) catch _ {}
    proof pieces_add_up(run, pieces[..at].sum(), piece)
  }

  (whole, paused)
}

// No run panics as it advances, even one from a damaged checkpoint. The prover can't follow the
// floats in the three functions that are let off.
pub fn advance_safely(edit run: Run<Unknown>, steps: Size) {
  claim never panics except [
    calibration.Sampler.add,
    calibration.temperature_for,
    cooling.Cooling.new,
  ]

  run.advance(steps) catch _ {}
}

// A step pays for one move, and only pays for the full cost if that move's delta says that it leads
// to a new best.
pub fn one_step(edit run: Run<Unknown>) {
  spec before_step = (old run).progress()

  claim User.propose.calls.size == if (old run).has_ended() { 0 } else { 1 }
  claim User.delta.calls.size == if User.propose returned (some(_), _) { 1 } else { 0 }
  claim User.apply.calls.size == run.progress().accepted - before_step.accepted
  claim User.apply.calls.size <= 1

  claim User.cost.calls.size <= 1
  claim before User.cost(_) {
    last User.delta returned delta and before_step.running_cost + delta < before_step.best_cost
  }

  run.advance(1) catch _ {}
}

// `advance` leaves a run just as `take_step` does, so the claims below about that are about both.
pub fn step_both_ways(run: Run<Unknown>) -> (Run<Unknown>, Run<Unknown>) {
  claim identical(result.0, result.1)

  var advanced = copy run, stepped = copy run
  advanced.advance(1) catch _ {}
  stepped.take_step()
  (advanced, stepped)
}

// Whether a step ended in a refining run's reheat, which sends it back to its answer.
spec fn has_gone_back(run: Run<Unknown>, was: Progress) -> Bool {
  was.is_refining and run.progress().reheats != was.reheats
}

// To be told to refine calls none of the problem's functions.
pub fn refine_for_free(edit run: Run<Unknown>) {
  claim User.cost never called and User.propose never called
  claim User.delta never called and User.apply never called
  claim never panics except [cooling.Cooling.new]

  run.refine() catch _ {}
}

// Every reheat of a refining run starts from its answer, at that answer's full cost.
pub fn step_back(edit run: Run<Unknown>) {
  claim if has_gone_back(run, (old run).progress()) {
    run.current() == run.best() and run.progress().running_cost == run.best_cost()
  }

  run.take_step()
}

// A step makes the move that was proposed or stays put, unless it then goes back to its answer, and
// keeps a better state if it reaches one.
pub fn take_a_move(edit run: Run<Unknown>) {
  spec was = (old run).progress()
  spec from = (old run).current()

  claim before User.propose(state, _) { state == from }
  claim before User.delta(state, move) {
    state == from and last User.propose returned (some(proposed), _) and move == proposed
  }

  claim if User.apply never called and not has_gone_back(run, was) {
    run.current() == from and run.progress().running_cost == was.running_cost
  }

  claim every User.delta(_, move) returned _ {
    if User.apply called and not has_gone_back(run, was) { run.current() == User.apply(from, move) }
  }

  // A move that's no worse is always made, and a worse one only during a cooling.
  claim every User.delta(_, _) returned delta {
    if delta <= 0.0 and (was.running_cost + delta).is_finite() {
      run.progress().accepted == was.accepted + 1
    }
  }

  claim every User.delta(_, _) returned delta {
    if delta > 0.0 and User.apply called { was.phase == :cooling }
  }

  // What looks like a new best is confirmed, and is kept if it is one.
  claim every User.delta(_, move) returned delta {
    if User.apply called
        and was.running_cost + delta < was.best_cost
        and User.cost(User.apply(from, move)).is_finite() {
      (has_gone_back(run, was) or run.progress().running_cost == User.cost(User.apply(from, move)))
        and run.best_cost() == min(was.best_cost, User.cost(User.apply(from, move)))
    }
  }

  run.take_step()
}

// The running cost is the sum of the deltas, and while that's the true cost there's no false alarm.
pub fn step_without_drift(edit run: Run<Unknown>) {
  spec was = (old run).progress()
  spec from = (old run).current()

  claim every User.delta(_, _) returned delta {
    if User.apply called and User.cost never called and not has_gone_back(run, was) {
      run.progress().running_cost == was.running_cost + delta
    }
  }

  claim every User.delta(_, move) returned delta {
    if User.cost called and was.running_cost + delta == User.cost(User.apply(from, move)) {
      run.best_cost() < was.best_cost
    }
  }

  run.take_step()
}

// A step only ends a run at a number that can't be compared with other costs, or if it's the last
// that can be counted.
pub fn step_or_fault(edit run: Run<Unknown>) {
  spec running_cost = (old run).progress().running_cost

  claim if not (old run).has_ended() {
    (fails :bad_delta)
      == any User.delta(_, _) returned delta {
        (running_cost + delta).is_nan() or running_cost + delta == -F64.infinity()
      }
  }

  claim if not (old run).has_ended() {
    (fails :cost_not_finite) == any User.cost(_) returned cost { not cost.is_finite() }
  }

  claim if not (old run).has_ended() and (fails :out_of_steps) {
    run.progress().steps == Size.largest()
  }

  // So a move that goes up to infinity is only forbidden, even if its delta is finite.
  claim before User.apply(_, _) {
    last User.delta returned delta and (running_cost + delta).is_finite()
  }

  run.advance(1)
}

// A run is only reheated by a settling step that found nothing, and until then it stays at 0.
pub fn step_or_reheat(edit run: Run<Unknown>) {
  spec was = (old run).progress()

  claim if run.progress().reheats != was.reheats {
    was.phase == :settling and run.best_cost() == was.best_cost
  }

  claim if was.phase == :settling and run.progress().reheats == was.reheats {
    run.progress().phase == :settling and run.progress().temperature == 0.0
  }

  run.take_step()
}

// Calibration turns down every worse move, so it mustn't go on for good. Each one that it turns
// down counts toward its end, and only an improvement can set that count back.
pub fn step_while_calibrating(edit run: Run<Unknown>) {
  spec running_cost = (old run).progress().running_cost

  claim if is_calibrating(run) { is_calibrating(old run) }
  claim every User.delta(_, _) returned delta {
    if is_calibrating(run) and delta > 0.0 and (running_cost + delta).is_finite() {
      0 < run.refusals_left() < (old run).refusals_left()
    }
  }

  claim if is_calibrating(run) and run.refusals_left() > (old run).refusals_left() {
    any User.delta(_, _) returned delta { delta < 0.0 }
  }

  run.take_step()
}

spec fn is_calibrating(run: Run<Unknown>) -> Bool { run.progress().phase == :calibrating }

// No delta makes a move that it allows look worse than it is, even by rounding.
pub spec fn deltas_never_overstate() -> Bool {
  every state: Int {
    every move: Int {
      User.delta(state, move) == F64.infinity()
        or User.cost(state) + User.delta(state, move) <= User.cost(User.apply(state, move))
    }
  }
}

// With such deltas, the answer is as good as every state that the run has been in, whenever it's
// told to refine, if ever.
pub fn answer_and_path(
  start: Int,
  rng: Rng,
  settings: Settings,
  steps: Size,
  refine_at: Int,
) -> (Int, List<Int>) {
  claim if succeeds and deltas_never_overstate() {
    every state in result.1 { User.cost(result.0) <= User.cost(state) }
  }

  var run = Run.new(Unknown {}, start, rng, settings), path: List<Int> = [start]
  for done in 0..steps {
    invariant run.is_sound()
    invariant if deltas_never_overstate() {
      hides_no_best(run) and every state in path { run.best_cost() <= User.cost(state) }
    }

    if done == refine_at { run.refine() }
    step_without_hiding(edit run)
    path.push(run.current())
  }

  (run.best(), path)
}

spec fn hides_no_best(run: Run<Unknown>) -> Bool {
  run.best_cost() <= run.progress().running_cost <= User.cost(run.current())
}

// With fair deltas, a step keeps the running cost between the answer's cost and the current state's
// real cost, so the answer is as good as that state. The argument has three parts:
// 1. Before the step, any move's sum is at most the real cost of the state that it leads to.
// 2. The lower bound holds, since a running cost that falls below the answer's is confirmed.
// 3. The upper bound holds in each of the ways that the step can end.
fn step_without_hiding(edit run: Run<Unknown>) {
  spec from = (old run).current()
  spec is_fair = deltas_never_overstate() and hides_no_best(old run) and (old run).is_sound()

  claim if succeeds and is_fair { hides_no_best(run) }

  // The path leaves out a state that the run goes back from in the step that reached it.
  claim every User.apply(_, move) returned _ {
    if succeeds and is_fair { run.best_cost() <= User.cost(User.apply(from, move)) }
  }

  spec was = run.progress()
  spec running = was.running_cost

  // 1. The running cost is at most the real one, and adding the same delta keeps them in order.
  prove every move: Int {
    if is_fair and (running + User.delta(from, move)).is_finite() {
      running + User.delta(from, move) <= User.cost(User.apply(from, move))
    }
  } by {
    sum_is_in_order(running, User.cost(from), User.delta(from, move))
  }

  run.advance(1)
  spec is_back = has_gone_back(run, was)

  // 2. To confirm a state makes its cost the running cost, and the answer's if that's lower.
  prove if is_fair { run.best_cost() <= run.progress().running_cost }

  // 3a. It went back to its answer, whose real cost is the running cost.
  prove if is_fair and is_back { hides_no_best(run) }

  // 3b. It made no move, so nothing has changed.
  prove if User.apply never called and not is_back {
    run.current() == from and run.progress().running_cost == running
  }

  prove if is_fair and User.apply never called { hides_no_best(run) }

  // 3c. It made the move, so the running cost is either the sum from 1 or the confirmed cost.
  prove every User.apply(_, move) returned _ {
    (running + User.delta(from, move)).is_finite()
      and (is_back
        or (run.current() == User.apply(from, move)
          and (run.progress().running_cost == running + User.delta(from, move)
            or run.progress().running_cost == User.cost(run.current()))))
  }

  prove every User.apply(_, _) returned _ {
    if is_fair { hides_no_best(run) }
  }
}

proof fn sum_is_in_order(low: F64, high: F64, delta: F64) {
  claim if low <= high and (low + delta).is_finite() { low + delta <= high + delta }
}
