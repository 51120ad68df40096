// Simulated annealing over any state and moves. A run can pause after any step, and its answer is
// never worse than the state that it started from.

pub module

import bytes { Bytes }
import json { Json }
import random { Rng }
import ./calibration
import ./cooling
import ./costs { Cost, Standing }
import ./thermostat { Thermostat }

pub type Settings = thermostat.Settings
pub type Temperatures = thermostat.Temperatures
pub type Calibration = calibration.Calibration
pub type Chance = calibration.Chance
pub type Reheating = thermostat.Reheating
pub type Fraction = thermostat.Fraction
pub type Schedule = cooling.Schedule
pub type TemperatureRange = cooling.TemperatureRange
pub type Temperature = cooling.Temperature
pub type Count = cooling.Count
pub type Phase = thermostat.Phase

// What to optimize. The value itself holds what never changes, such as a table of distances. Keep
// that out of the State, which is copied at each new best.
pub trait Problem: Owned + Copy {
  type State: Owned + Copy
  type Move: Owned

  // The full cost of a state, which has to be finite. Lower is better.
  cost(self, state: Self.State) -> F64

  // Picks a move at random, or returns none to pass this step.
  propose(self, state: Self.State, edit rng: Rng) -> Self.Move?

  // How much the move would add to the cost, which is negative for an improvement. Infinity
  // forbids the move.
  delta(self, state: Self.State, move: Self.Move) -> F64

  apply(self, edit state: Self.State, take move: Self.Move)
}

// A search in progress. It's a plain value, so a copy carries on just as the original would.
pub type Run<P: Problem> { problem: P, search: Search<P.State> }
  claim every pub method {
    if (old self).is_sound() { @is_sound() }
  }

  claim every pub method except [change_problem] {
    if (old self).is_sound() {
      @best_cost() <= (old self).best_cost() and @start_cost() == (old self).start_cost()
    }
  }

  claim every pub method except [change_problem] { identical(@problem, old @problem) }

  // A state that only ties with the best doesn't replace it.
  claim every pub method except [change_problem] { @search.keeps_or_beats((old self).search) }

  claim every pub method { identical(@settings(), (old self).settings()) }

  claim every pub method {
    if (old self).start() is not none { identical(@start(), (old self).start()) }
  }

  claim every pub method {
    if (old self).is_refining() { @is_refining() }
  }
  claim every pub method except [refine] { @is_refining() == (old self).is_refining() }

  // A fault ends a run for good.
  claim every pub method {
    if (old self).has_ended() { identical(self, old self) }
  }

pub data Progress {
  steps: Int,
  accepted: Int,  // The steps whose move was applied.

  // What `steps` was when the answer was last replaced, by a step, a resync or a change of problem.
  // It's 0 if that has never happened.
  last_best_step: Int,

  start_cost: F64,
  best_cost: F64,
  running_cost: F64,  // The current state's cost by the deltas, so it may have drifted.
  temperature: F64,   // The next step's.
  phase: Phase,
  reheats: Int,
  is_refining: Bool = false,
}

// What ends a run: a number from the problem that can't be compared with other costs, or a count of
// steps that can go no higher. That takes decades, or a damaged checkpoint.
pub type Fault = cost_not_finite | bad_delta | out_of_steps
pub Fault is Json, Bytes

Fault is Shown {
  fn text(self) -> LogLine {
    match self {
      :cost_not_finite => "the full cost of a state is NaN or infinite"
      :bad_delta => "a move's delta is NaN, or takes the cost to minus infinity"
      :out_of_steps => "the run has counted 2^56 steps, which is the most that it can"
    }
  }
}

// Why a run wouldn't take a changed problem. Unlike a fault, this doesn't end it.
pub type Refusal = not_finite | start_unknown

Refusal is Shown {
  fn text(self) -> LogLine {
    match self {
      :not_finite => "the new cost of the start, the answer or the current state is NaN or infinite"
      :start_unknown => "an earlier release didn't save this run's start, so call restore_start"
    }
  }
}

// A run without its problem. It can be written as JSON or as bytes, if the state can.
pub type Checkpoint<State: Owned> { search: Search<State> }
pub Checkpoint<State: Owned + Json> is Json { is_saved = true }
pub Checkpoint<State: Owned + Bytes<For>> is Bytes

// A checkpoint was made for another problem or another start, or its answer has been changed.
pub data Mismatch {}

Mismatch is Shown {
  fn text(self) -> LogLine { "the checkpoint's costs don't match this problem" }
}

// Everything that changes as a run advances. Nothing may be carried from one step to the next
// outside this record, or a pause would change the result.
type Search<State: Owned> {
  current: State,
  running_cost: Cost,
  best: State,
  best_cost: Cost,
  start_cost: Cost,
  rng: Rng,
  thermostat: Thermostat,
  steps: Size = 0,
  accepted: Size = 0,
  last_best_step: Size = 0,
  fault: Fault? = none,
  start: Start<State>? = none,  // Earlier releases didn't save it.
} where last_best_step <= steps
  // A checkpoint is tested against these as it's read.
  claim @steps < Size.largest() or @fault is not none
  claim @accepted <= @steps
  claim @thermostat.steps_counted() <= @steps

pub Search<State: Owned + Json> is Json
pub Search<State: Owned + Bytes<For>> is Bytes

// The state that a run began in, which a changed problem has to cost again. It's in a record so
// that a state that's written as `null` isn't taken for a missing one.
type Start<State: Owned> { state: State }

pub Start<State: Owned + Json> is Json
pub Start<State: Owned + Bytes<For>> is Bytes

pub fn Run.new(
  take problem: P,
  take start: P.State,
  take rng: Rng,
  settings: Settings = Settings {},
) -> Run<P> fails Fault {
  claim fails == not (old problem).cost(old start).is_finite()
  claim if succeeds {
    result.is_sound() and result.start_cost() == (old problem).cost(old start)
  }

  claim if succeeds {
    identical(result.settings(), settings) and not result.is_refining()
  }

  claim if succeeds {
    identical(result.best(), old start)
      and identical(result.current(), old start)
      and result.starts_at(old start)
      and result.progress().running_cost == result.start_cost()
  }

  cost = problem.cost(start)
  if not cost.is_finite() { fail :cost_not_finite }

  search = Search {
    current: start,
    running_cost: cost,
    best: start,
    best_cost: cost,
    start_cost: cost,
    rng,
    thermostat: Thermostat.new(settings),
    start: Start { state: start },
  }

  Run { problem, search }
}

pub fn Run.checkpoint(self) -> Checkpoint<P.State> { Checkpoint { search: @search } }

// Carries on from a checkpoint, exactly as the run that made it would. The saved answer and start
// are confirmed with the full cost function, as any new best is.
pub fn Run.resume(take problem: P, take checkpoint: Checkpoint<P.State>) -> Run<P> fails Mismatch {
  spec resumed = Run { problem: old problem, search: (old checkpoint).search.with_start() }

  claim succeeds == resumed.is_sound()
  claim if succeeds { identical(result, resumed) }

  var search = take checkpoint.search
  cost = problem.cost(search.best)
  if cost != search.best_cost or cost > search.start_cost { fail Mismatch {} }
  if search.start is some(start) and problem.cost(start.state) != search.start_cost {
    fail Mismatch {}
  }

  // An earlier release's answer is still its start, unless it's cheaper.
  if search.start is none and cost == search.start_cost {
    search.start = Start { state: search.best }
  }

  Run { problem, search }
}

// Hands back the start of a run whose checkpoint is from an earlier release, so that its problem
// can be changed. A run that has its start keeps that one, and one that has ended is left as it is.
pub fn Run.restore_start(edit self, take start: P.State) fails Mismatch {
  spec is_wanted = (old self).start() is none and not (old self).has_ended()

  claim fails == ((old @problem).cost(old start) != (old self).start_cost())
  claim if succeeds and is_wanted { @starts_at(old start) } else { identical(self, old self) }
  claim identical(@search, Search { ..old @search, start: @search.start })

  if @problem.cost(start) != @search.start_cost { fail Mismatch {} }
  if @search.start is none and @search.fault is none { @search.start = Start { state: start } }
}

// Takes this many steps, each of which proposes one move. A fault ends the run for good, so later
// calls fail too, but its answer so far can still be read.
pub fn Run.advance(edit self, steps: Size) fails Fault {
  claim identical(self, (old self).advanced(steps))
  claim fails == @has_ended()
  claim if succeeds { @progress().steps == (old self).progress().steps + steps }

  for done in 0..steps {
    invariant identical(self, (old self).advanced(done))
    invariant @search.keeps_or_beats((old self).search)
    invariant @search.steps == (old self).search.steps + done
    invariant @is_refining() == (old self).is_refining()

    if @search.fault is not none {
      proof pieces_add_up(old self, done, steps - done)
      proof ended_run_stays_put(self, steps - done)
      break
    }

    @take_step()
  }

  if @search.fault is some(fault) { fail fault }
}

// What `advance` repeats. Most of proved.stet's claims about a step are made of this, since a proof
// that has to go through that loop takes minutes.
internal fn Run.take_step(edit self) {
  if @search.fault is none { step(@problem, edit @search) }
}

// Replaces the running cost with the full cost of the current state, which may make that a new
// best. Upward drift hides new bests, so call this now and then if your deltas are only estimates,
// or your costs span more than about 12 digits. Unlike a pause, it can change what the run does
// next.
pub fn Run.resync(edit self) fails Fault {
  spec cost = (old @problem).cost((old self).current())

  claim fails == ((old self).has_ended() or not cost.is_finite())
  claim fails == @has_ended()

  // It doesn't move the search, count as a step or use a random number.
  claim identical(@current(), (old self).current())
  claim identical(@search.rng, old @search.rng)
    and identical(@search.thermostat, old @search.thermostat)
  claim @search.steps == old @search.steps and @search.accepted == old @search.accepted

  claim if succeeds {
    @progress().running_cost == cost and @best_cost() == min(cost, (old self).best_cost())
  }

  // A best that's found this way puts off a reheat, as any other does.
  claim if @best_cost() < (old self).best_cost() { @search.last_best_step == @search.steps }

  if @search.fault is none { confirm(@problem, edit @search) }
  if @search.fault is some(fault) { fail fault }
}

// Goes back to the answer, and from then on refines it with only as much heat as helps, going back
// to it at each reheat. To tell a run again changes nothing.
pub fn Run.refine(edit self) fails Fault {
  spec was = old @search

  claim fails == (old self).has_ended()
  claim if succeeds { @is_refining() }
  claim if fails or (old self).is_refining() { identical(self, old self) }

  // It goes back to its answer, and nothing else changes outside the thermostat.
  claim if succeeds and not (old self).is_refining() {
    identical(@search, Search {
      ..was,
      current: was.best,
      running_cost: was.best_cost,
      thermostat: @search.thermostat,
    })
  }

  claim if succeeds and not (old self).is_refining() {
    @search.thermostat.starts_cold_from(was.thermostat)
  }

  if @search.fault is some(fault) { fail fault }
  if @search.thermostat.is_refining() { return }

  @search.thermostat.refine(@search.best_cost)
  @search.go_back()
}

// Carries on with another problem, from the same state and the same place in the cooling. The
// current state, the answer and the start are costed anew, and the cheapest is then the answer.
pub fn Run.change_problem(edit self, take problem: P) fails Fault | Refusal {
  spec was = old @search
  spec current_cost = (old problem).cost(was.current)
  spec answer_cost = (old problem).cost(was.best)

  claim (fails Fault) == (old self).has_ended()
  claim succeeds
    == (not (old self).has_ended()
      and (old self).start() is some(start)
      and (old problem).cost(start).is_finite()
      and current_cost.is_finite()
      and answer_cost.is_finite())

  claim if fails { identical(self, old self) }

  // Every cost is by the new problem.
  claim if succeeds {
    identical(@problem, old problem)
      and @is_sound()
      and @search.running_cost == current_cost
      and @start() is some(start)
      and @start_cost() == @problem.cost(start)
      and @best_cost() == min(answer_cost, min(current_cost, @start_cost()))
  }

  // Only a cheaper state replaces the answer, and that's a new best.
  claim if succeeds and @best_cost() == answer_cost {
    identical(@best(), was.best) and @search.last_best_step == was.last_best_step
  }

  claim if succeeds and @best_cost() < answer_cost {
    @search.last_best_step == was.steps
      and if @best_cost() == current_cost {
        identical(@best(), was.current)
      } else {
        @starts_at(@best())
      }
  }

  // It doesn't move the search, count as a step, use a random number or end the run.
  claim identical(@current(), was.current) and identical(@search.rng, was.rng)
  claim @search.steps == was.steps and @search.accepted == was.accepted
  claim @has_ended() == (old self).has_ended()
  claim @search.thermostat.keeps_place_of(was.thermostat)
  claim if succeeds { @search.thermostat.gains_from(@best_cost()) }

  if @search.fault is some(fault) { fail fault }
  recost(problem, edit @search)
  @problem = problem
}

// The answer so far.
pub fn Run.best(self) -> read P.State { @search.best }

// What the full cost function said of `best`.
pub fn Run.best_cost(self) -> F64 { @search.best_cost }

// Where the search is now, which may be worse than the start.
pub fn Run.current(self) -> read P.State { @search.current }

pub fn Run.problem(self) -> read P { @problem }

pub fn Run.progress(self) -> Progress {
  claim result.start_cost == @start_cost() and result.best_cost == @best_cost()
  claim 0.0 <= result.temperature <= F64.max_value()
  claim result.is_refining == @is_refining()
  claim result.temperature == 0.0 or result.phase == :cooling
  claim if @settings().temperatures is :given(given) { result.temperature <= given.hot }

  Progress {
    steps: @search.steps,
    accepted: @search.accepted,
    last_best_step: @search.last_best_step,
    start_cost: @search.start_cost,
    best_cost: @search.best_cost,
    running_cost: @search.running_cost,
    temperature: @search.thermostat.temperature(),
    phase: @search.thermostat.phase(),
    reheats: @search.thermostat.reheats,
    is_refining: @search.thermostat.is_refining(),
  }
}

fn step<P: Problem>(problem: P, edit search: Search<P.State>) {
  proved require search.fault is none

  spec was = old search

  // Only a real new best puts off a reheat, and a false alarm doesn't.
  claim search.last_best_step
    == if search.best_cost < was.best_cost { search.steps } else { was.last_best_step }

  claim (search.thermostat.reheats > was.thermostat.reheats)
    == was.thermostat.is_due(search.steps - search.last_best_step)

  // Every step counts toward the end of a cooling, whatever becomes of its move.
  claim if was.thermostat.phase() == :cooling {
    search.thermostat.steps_counted() == was.thermostat.steps_counted() + 1
  }

  // Every reheat of a refining run starts from its answer.
  claim if search.thermostat.reheats > was.thermostat.reheats and was.thermostat.is_refining() {
    identical(search.current, search.best) and search.running_cost == search.best_cost
  }

  if search.steps == Size.largest() - 1 { search.fault = :out_of_steps }  // This one is the last.
  search.steps += 1
  try_move(problem, edit search)
  standing = Standing { cost: search.running_cost, best_cost: search.best_cost }
  steps_since_best = search.steps - search.last_best_step
  is_reheated = search.thermostat.tick(steps_since_best, standing)
  if is_reheated and search.thermostat.is_refining() { search.go_back() }
}

fn Search.go_back<State: Owned + Copy>(edit self) {
  @current = @best
  @running_cost = @best_cost
}

fn try_move<P: Problem>(problem: P, edit search: Search<P.State>) {
  proved require search.accepted < search.steps, search.thermostat.steps_counted() < search.steps

  move = problem.propose(search.current, edit search.rng) else return
  delta = problem.delta(search.current, move)
  next_cost = search.running_cost + delta
  if not next_cost.is_finite() {
    if next_cost != F64.infinity() { search.fault = :bad_delta }
    return
  }

  search.thermostat.observe(delta, search.running_cost)
  if not accepts(delta, search.thermostat.temperature(), edit search.rng) { return }

  problem.apply(edit search.current, move)
  search.accepted += 1
  search.running_cost = next_cost
  if search.running_cost < search.best_cost { confirm(problem, edit search) }
}

// The Metropolis rule: a move that makes things worse has a chance of e^(-delta / temperature).
fn accepts(delta: F64, temperature: F64, edit rng: Rng) -> Bool {
  claim if delta <= 0.0 { result }
  claim if delta > 0.0 and temperature == 0.0 { not result }

  if delta <= 0.0 { return true }

  // Past this, the chance is under 2^-53, which is finer than a draw can measure. Most moves of a
  // cold run end here, with no draw and no `exp`.
  if delta > 37.0 * temperature { return false }
  rng.float() < (-delta / temperature).exp()
}

// Asks the full cost function about the current state, and keeps that state if it's the best yet.
fn confirm<P: Problem>(problem: P, edit search: Search<P.State>) {
  cost = problem.cost(search.current)
  if not cost.is_finite() {
    search.fault = :cost_not_finite
    return
  }

  // This also follows a false alarm, or the same drift would raise one at every step.
  search.running_cost = cost
  if cost < search.best_cost {
    search.best = search.current
    search.best_cost = cost
    search.last_best_step = search.steps
  }
}

// Puts a search's costs in terms of a changed problem, or else fails and changes nothing.
fn recost<P: Problem>(problem: P, edit search: Search<P.State>) fails Refusal {
  start = search.start else fail :start_unknown
  start_cost = problem.cost(start.state)
  cost = problem.cost(search.current)
  best_cost = problem.cost(search.best)
  if not (start_cost.is_finite() and cost.is_finite() and best_cost.is_finite()) {
    fail :not_finite
  }

  was = Standing { cost: search.running_cost, best_cost: search.best_cost }
  search.start_cost = start_cost
  search.running_cost = cost
  search.best_cost = best_cost

  // The answer wins a tie with either of the others, and the current state wins one with the start.
  if cost < best_cost and cost <= start_cost {
    search.best = search.current
    search.best_cost = cost
  } else if start_cost < best_cost {
    search.best = start.state
    search.best_cost = start_cost
  }

  if search.best_cost < best_cost { search.last_best_step = search.steps }
  search.thermostat.note_change(was, Standing { cost, best_cost }, search.best_cost)
}

// The claims above are written in terms of these definitions, which are never compiled.

pub spec fn Run.start(self) -> P.State? {
  if @search.start is some(start) { some(start.state) } else { none }
}

pub spec fn Run.starts_at(self, state: P.State) -> Bool {
  @start() is some(start) and identical(start, state)
}

pub spec fn Run.start_cost(self) -> F64 { @search.start_cost }

pub spec fn Run.settings(self) -> Settings { @search.thermostat.settings }

pub spec fn Run.has_ended(self) -> Bool { @search.fault is not none }

pub spec fn Run.is_refining(self) -> Bool { @search.thermostat.is_refining() }

pub spec fn Run.refusals_left(self) -> Int { @search.thermostat.refusals_left() }

// The answer and the start cost what the run says they do, and the answer costs no more. Only a run
// that has beaten its start can be without it.
pub spec fn Run.is_sound(self) -> Bool {
  @problem.cost(@best()) == @best_cost()
    and @best_cost() <= @start_cost()
    and if @start() is some(start) {
      @problem.cost(start) == @start_cost()
    } else {
      @best_cost() < @start_cost()
    }
}

// The search with its answer as its start, if it has no other and has never beaten that.
spec fn Search.with_start(self) -> Search<State> {
  if @start is none and @best_cost == @start_cost {
    Search { ..self, start: Start { state: @best } }
  } else {
    self
  }
}

// The answer is the earlier one, unless its cost is lower.
spec fn Search.keeps_or_beats(self, earlier: Search<State>) -> Bool {
  @best_cost < earlier.best_cost
    or (identical(@best, earlier.best)
      and @best_cost == earlier.best_cost
      and @last_best_step == earlier.last_best_step)
}

// The run after this many steps, taken one at a time.
pub spec fn Run.advanced(self, steps: Int) -> Run<P> {
  if steps <= 0 { self } else { stepped(@advanced(steps - 1)) }
}

fn stepped<P: Problem>(run: Run<P>) -> Run<P> {
  var next = copy run
  next.take_step()
  next
}

pub proof fn pieces_add_up<P: Problem>(run: Run<P>, first: Int, second: Int) {
  require first >= 0, second >= 0

  claim identical(run.advanced(first).advanced(second), run.advanced(first + second))

  if second > 0 { pieces_add_up(run, first, second - 1) }
}

proof fn ended_run_stays_put<P: Problem>(run: Run<P>, steps: Int) {
  require run.has_ended()

  claim identical(run.advanced(steps), run)

  if steps > 0 { ended_run_stays_put(run, steps - 1) }
}
