// Compares the package with a plain annealer, which has no deltas, works out each temperature from
// scratch and shares none of the package's code.
import anneal { Calibration, Phase, Progress, Reheating, Run, Schedule, Settings, TemperatureRange }
import random { Rng }
import ../problems { Ring }

type Few = Int where 1 <= it <= 6
type Tenths = Int where 1 <= it <= 9

// Every setting, in sizes that get through all the phases in a short run.
data Choices {
  is_given: Bool,
  samples: Few,
  hot_tenths: Tenths,
  cold_zeros: Tenths,
  schedule: Schedule,
  first_length: Few,
  is_reheated: Bool,
  patience: Few,
  heat_tenths: Tenths,
  stretch: Few,
  escalates: Bool,
}

// These aren't round, or a move could tie with the limit for being hopeless.
const given = TemperatureRange { hot: 41.4213562, cold: 7.3205081 }

fn Choices.hot_acceptance(self) -> F64 { F64(@hot_tenths) / 10.0 }
fn Choices.cold_acceptance(self) -> F64 { 1.0 / F64(10.pow(@cold_zeros)) }
fn Choices.heat(self) -> F64 { F64(@heat_tenths) / 10.0 }

fn Choices.settings(self) -> Settings {
  calibration = Calibration {
    samples: @samples,
    hot_acceptance: @hot_acceptance(),
    cold_acceptance: @cold_acceptance(),
  }

  reheating = Reheating {
    patience: @patience,
    heat: @heat(),
    stretch: @stretch,
    escalates: @escalates,
  }

  Settings {
    temperatures: if @is_given { :given(given) } else { :calibrated(calibration) },
    schedule: @schedule,
    cooling_steps: @first_length,
    reheating: if @is_reheated { reheating } else { none },
  }
}

data Plain {
  ring: Ring,
  choices: Choices,
  rng: Rng,
  place: Int = 0,
  best: Int = 0,
  moves: Int = 0,
  last_best_step: Int = 0,
  sizes: List<F64> = [],
  late_gains: List<F64> = [],     // The improvements that were made after a cooling had ended.
  offers: List<F64> = [],         // The size of every move that was proposed.
  stalls: List<(F64, F64)> = [],  // The cost and the best cost at each reheat.
  shifts: List<F64> = [],         // How far each change since the last reheat moved a cost.
  began_at: F64 = given.hot,      // The last cooling's first temperature.
  reheats: Int = 0,
  cycle: List<Bool> = [],  // For each step since the last cooling began, whether it found a best.
  is_refining: Bool = false,
  stretches: Int = 0,      // The reheats since it started, or since it was told to refine.
  best_at_cycle: Int = 0,  // The answer as the last cooling began, or just after a later change.
}

fn Plain.is_calibrating(self) -> Bool { not @choices.is_given and @sizes.size < @choices.samples }

fn Plain.length(self) -> Int { @choices.first_length * @choices.stretch.pow(@stretches) }

// The first temperature, and the cold end as it is now.
fn Plain.ends(self) -> (F64, F64) {
  if @choices.is_given { return (given.hot, given.cold) }

  mean = @sizes.sum() / F64(@sizes.size)
  smallest = (@sizes + @late_gains).sorted()[0]
  (mean / -@choices.hot_acceptance().ln(), smallest / -@choices.cold_acceptance().ln())
}

fn Plain.temperature(self) -> F64 {
  if @phase() != :cooling { return 0.0 }

  (hot, cold) = (@began_at, @ends().1)
  done = F64(@cycle.size) / F64(@length())
  match @choices.schedule {
    :geometric => hot * (cold / hot).pow(done)
    :linear => hot + (cold - hot) * done
  }
}

fn Plain.is_trapped(self) -> Bool {
  [(cost_before, best_before), (cost, best)] = @stalls.last_items(2) else return false
  first = @ends().0
  if @shifts.any(shift => shift != 0.0) {
    return (cost - cost_before).abs() <= first + @shifts.sum()
  }

  cost_before - first <= cost <= cost_before + first and best >= best_before - 0.001 * first
}

fn Plain.may_pass_hot_end(self) -> Bool { @choices.escalates and not @choices.is_given }
fn Plain.ceiling(self) -> F64 { (@offers.max() else 0.0) * 100.0 }

fn Plain.ordinary_heat(self) -> F64 {
  (first, cold) = @ends()
  usual = max(first * @choices.heat(), cold)
  hotter = min(@began_at * 10.0, @ceiling())
  if @may_pass_hot_end() and @is_trapped() and hotter > usual { hotter } else { usual }
}

fn Plain.refining_heat(self) -> F64 {
  (first, cold) = @ends()
  answer = @ring.costs[@best]
  var heat = @began_at * 10.0
  if answer + @began_at < @ring.costs[@best_at_cycle] { heat = @began_at * 1.5 }
  if answer + @began_at < @ring.costs[@place] { heat = @began_at * 0.25 }
  if heat < cold { return cold }
  if heat <= first { return heat }
  if @may_pass_hot_end() and @ceiling() > first { min(heat, @ceiling()) } else { first }
}

fn Plain.begin_cooling(edit self, temperature: F64) {
  @began_at = temperature
  @best_at_cycle = @best
  @cycle.clear()
}

fn Plain.reheat(edit self) {
  @stalls.push((@ring.costs[@place], @ring.costs[@best]))
  @begin_cooling(if @is_refining { @refining_heat() } else { @ordinary_heat() })
  @shifts.clear()
  @reheats += 1
  @stretches += 1
  if @is_refining { @place = @best }
}

fn Plain.refine(edit self) {
  if @is_refining { return }

  @is_refining = true
  @place = @best
  @stretches = 0
  if not @is_calibrating() { @begin_cooling(@ends().1) }
}

// It has taken this many steps, and started at place 0.
fn Plain.change(edit self, ring: Ring, steps: Int) {
  moved = [@best, @place].map(place => (ring.costs[place] - @ring.costs[place]).abs())
  @shifts.push(moved.sorted()[1])
  @ring = ring
  for place in [@place, 0] {
    if ring.costs[place] < ring.costs[@best] {
      @best = place
      @last_best_step = steps
      if @cycle.pop() is not none { @cycle.push(true) }
    }
  }

  @best_at_cycle = @best
}

fn Plain.phase(self) -> Phase {
  if @is_calibrating() { return :calibrating }
  if @cycle.size < @length() { :cooling } else { :settling }
}

fn Plain.step(edit self, number: Int) {
  temperature = @temperature()
  is_calibrating = @is_calibrating()
  if @ring.propose(@place, edit @rng) is some(next) {
    rise = @ring.costs[next] - @ring.costs[@place]
    @offers.push(rise.abs())
    if is_calibrating and rise != 0.0 { @sizes.push(rise.abs()) }
    if @cycle.size >= @length() and rise < 0.0 { @late_gains.push(-rise) }

    // A hopeless move gets no draw, which has to match for the two to see the same numbers.
    is_hopeless = rise / temperature > 37.0
    if rise <= 0.0 or (not is_hopeless and @rng.float() < (-rise / temperature).exp()) {
      @place = next
      @moves += 1
    }
  }

  is_best = @ring.costs[@place] < @ring.costs[@best]
  if is_best {
    @best = @place
    @last_best_step = number
  }

  if is_calibrating {
    if not @is_calibrating() {
      @begin_cooling(if @is_refining { @ends().1 } else { @ends().0 })
    }

    return
  }

  @cycle.push(is_best)
  patience = @choices.patience
  has_stalled = @cycle.size >= @length() + patience and not @cycle.last_items(patience).has(true)
  if has_stalled and @choices.is_reheated { @reheat() }
}

type Costs = List<i8> where it.size > 0

type Pause = Int where 0 <= it < 200

// After this many steps, one place gets another cost, and then every cost is raised.
data Change { at: Pause, place: u8, cost: i8, rise: i8 }

fn Change.applied_to(self, ring: Ring) -> Ring {
  var costs = copy ring.costs
  costs[Int(@place) % costs.size] = F64(@cost)
  Ring { costs: costs.map(cost => cost + F64(@rise)) }
}

// Both are told to refine at each of the pauses that are listed, by the steps before them.
fn compare(costs: Costs, choices: Choices, seed: u8, told_at: [Int], changes: [Change] = []) {
  var ring = Ring { costs: costs.map(cost => F64(cost)) }
  var run = Run.new(ring, 0, random.new(seed), choices.settings())
  var plain = Plain { ring, choices, rng: random.new(seed) }
  for step in 1..=200 {
    if told_at.has(step - 1) {
      run.refine()
      plain.refine()
    }

    for change in changes {
      if change.at != step - 1 { continue }
      ring = change.applied_to(ring)
      run.change_problem(ring)
      plain.change(ring, steps: step - 1)
    }

    run.advance(1)
    plain.step(step)
    progress = run.progress()
    expect run.current() == plain.place and run.best() == plain.best
    expect (progress.temperature - plain.temperature()).abs() < 1e-9
    expect progress == Progress {
      steps: step,
      accepted: plain.moves,
      last_best_step: plain.last_best_step,
      start_cost: ring.costs[0],
      best_cost: ring.costs[plain.best],
      running_cost: ring.costs[plain.place],
      temperature: progress.temperature,
      phase: plain.phase(),
      reheats: plain.reheats,
      is_refining: plain.is_refining,
    }
  }
}

test "a run agrees with a plain annealer at every step" (costs: Costs, choices: Choices, seed: u8) {
  compare(costs, choices, seed, told_at: [])
}

test "a run that's told to refine agrees with a plain annealer at every step" (
  costs: Costs,
  choices: Choices,
  seed: u8,
  first: Pause,
  second: Pause,
) {
  compare(costs, choices, seed, told_at: [first, second])
}

test "a run whose problem is changed agrees with a plain annealer at every step" (
  costs: Costs,
  choices: Choices,
  seed: u8,
  told_at: Pause,
  changes: List<Change>,
) {
  compare(costs, choices, seed, told_at: if each(false, true) { [told_at] } else { [] }, changes)
}
