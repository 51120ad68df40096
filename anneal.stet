// Simulated annealing over any state and moves. A run can pause after any step, and its answer is
// never worse than the state that it started from.

pub module

import random { Rng }

// What to optimize. The value itself holds what never changes, such as a table of distances. Keep
// that out of the State, which is copied at each new best.
pub trait Problem: Owned {
  type State: Owned + Copy
  type Move: Owned

  // The full cost of a state. Lower is better.
  cost(self, state: Self.State) -> F64

  // Picks a move at random, or returns none to pass this step.
  propose(self, state: Self.State, edit rng: Rng) -> Self.Move?

  // How much the move would add to the cost, which is negative for an improvement.
  delta(self, state: Self.State, move: Self.Move) -> F64

  apply(self, edit state: Self.State, take move: Self.Move)
}

// A search in progress. It's a plain value, so a copy carries on just as the original would.
pub type Run<P: Problem> { problem: P, search: Search<P.State> }

pub data Progress {
  steps: Int,
  accepted: Int,        // The steps whose move was applied.
  last_best_step: Int,  // The step that found the best state, or 0 if that's still the start.
  start_cost: F64,
  best_cost: F64,
  running_cost: F64,  // The current state's cost by the deltas, so it may have drifted.
  temperature: F64,   // The next step's.
}

// Everything that changes as a run advances. Nothing may be carried from one step to the next
// outside this record, or a pause would change the result.
type Search<State: Owned> {
  current: State,
  running_cost: F64,
  best: State,
  best_cost: F64,
  start_cost: F64,
  rng: Rng,
  temperature: F64,
  steps: Int = 0,
  accepted: Int = 0,
  last_best_step: Int = 0,
}

pub fn Run.new(take problem: P, take start: P.State, take rng: Rng, temperature: F64) -> Run<P> {
  cost = problem.cost(start)
  search = Search {
    current: start,
    running_cost: cost,
    best: start,
    best_cost: cost,
    start_cost: cost,
    rng,
    temperature,
  }

  Run { problem, search }
}

// Takes this many steps, each of which proposes one move.
pub fn Run.advance(edit self, steps: Size) {
  for _ in 0..steps { step(@problem, edit @search) }
}

// The answer so far.
pub fn Run.best(self) -> read P.State { @search.best }

// What the full cost function said of `best`.
pub fn Run.best_cost(self) -> F64 { @search.best_cost }

// Where the search is now, which may be worse than the start.
pub fn Run.current(self) -> read P.State { @search.current }

pub fn Run.problem(self) -> read P { @problem }

pub fn Run.progress(self) -> Progress {
  Progress {
    steps: @search.steps,
    accepted: @search.accepted,
    last_best_step: @search.last_best_step,
    start_cost: @search.start_cost,
    best_cost: @search.best_cost,
    running_cost: @search.running_cost,
    temperature: @search.temperature,
  }
}

fn step<P: Problem>(problem: P, edit search: Search<P.State>) {
  search.steps += 1
  move = problem.propose(search.current, edit search.rng) else return
  delta = problem.delta(search.current, move)
  if not accepts(delta, search.temperature, edit search.rng) { return }

  problem.apply(edit search.current, move)
  search.accepted += 1
  search.running_cost += delta
  if search.running_cost < search.best_cost { confirm(problem, edit search) }
}

// The Metropolis rule: a move that makes things worse has a chance of e^(-delta / temperature).
fn accepts(delta: F64, temperature: F64, edit rng: Rng) -> Bool {
  delta <= 0.0 or rng.float() < (-delta / temperature).exp()
}

// Asks the full cost function about the current state, and keeps that state if it's the best yet.
fn confirm<P: Problem>(problem: P, edit search: Search<P.State>) {
  cost = problem.cost(search.current)

  // This also follows a false alarm, or the same drift would raise one at every step.
  search.running_cost = cost
  if cost < search.best_cost {
    search.best = search.current
    search.best_cost = cost
    search.last_best_step = search.steps
  }
}
