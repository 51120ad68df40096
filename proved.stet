// This file is only here for its proofs. Generic code is proved for the types that it's given, so
// this gives it a problem whose four functions the prover knows nothing about, except that each
// gives the same result for the same arguments. A state or a move is an Int that stands for any.
import random { Rng }
import ./anneal { Problem, Run, Settings, pieces_add_up }

pub port User {
  cost(state: Int) pure -> F64
  propose(state: Int, rng: Rng) pure -> (Int?, Rng)
  delta(state: Int, move: Int) pure -> F64
  apply(state: Int, move: Int) pure -> Int
}

pub data Unknown {}

pub Unknown is Problem {
  State = Int
  Move = Int

  fn cost(self, state: Int) -> F64 { User.cost(state) }

  fn propose(self, state: Int, edit rng: Rng) -> Int? {
    (move, rng_after) = User.propose(state, rng)
    rng = rng_after
    move
  }

  fn delta(self, state: Int, move: Int) -> F64 { User.delta(state, move) }
  fn apply(self, edit state: Int, take move: Int) { state = User.apply(state, move) }
}

pub type Action = advance(Size) | resync | checkpoint_and_resume

// Whatever is done with a run, and even if it ends in a fault, its answer is no worse than its
// start.
pub fn answer(start: Int, rng: Rng, settings: Settings, actions: [Action]) -> Int {
  claim succeeds == User.cost(start).is_finite()
  claim if succeeds { User.cost(result) <= User.cost(start) }

  var run = Run.new(Unknown {}, start, rng, settings)
  for action in actions {
    invariant run.is_sound() and run.start_cost() == User.cost(start)

    match action {
      :advance(steps) => run.advance(steps) catch _ {}
      :resync => run.resync() catch _ {}
      :checkpoint_and_resume => run = Run.resume(Unknown {}, run.checkpoint())
    }
  }

  run.best()
}

// Any pieces leave a run just as one call of their total length does.
pub fn advance_both_ways(
  run: Run<Unknown>,
  pieces: [Size],
  total: Size,
) -> (Run<Unknown>, Run<Unknown>) {
  require total == pieces.sum()

  claim identical(result.0, result.1)

  var whole = copy run, paused = copy run
  whole.advance(total) catch _ {}
  for at, piece in pieces {
    invariant identical(paused, run.advanced(pieces[..at].sum()))

    paused.advance(piece) catch _ {}
    proof pieces_add_up(run, pieces[..at].sum(), piece)
  }

  (whole, paused)
}

// A step pays for one move, and only pays for the full cost if that move's delta says that it leads
// to a new best.
pub fn one_step(edit run: Run<Unknown>) {
  spec before_step = (old run).progress()

  claim User.propose.calls.size == if (old run).has_ended() { 0 } else { 1 }
  claim User.delta.calls.size == if User.propose returned (some(_), _) { 1 } else { 0 }
  claim User.apply.calls.size == run.progress().accepted - before_step.accepted
  claim User.apply.calls.size <= 1

  claim User.cost.calls.size <= 1
  claim before User.cost(_) {
    last User.delta returned delta and before_step.running_cost + delta < before_step.best_cost
  }

  run.advance(1) catch _ {}
}
