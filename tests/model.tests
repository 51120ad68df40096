// Compares the package with a plain annealer, which has no deltas, works out each temperature from
// scratch and shares none of the package's code.
import anneal { Calibration, Phase, Progress, Reheating, Run, Schedule, Settings, TemperatureRange }
import random { Rng }
import ../problems { Ring }

type Few = Int where 1 <= it <= 6
type Tenths = Int where 1 <= it <= 9

// Every setting, in sizes that get through all the phases in a short run.
data Choices {
  is_given: Bool,
  samples: Few,
  hot_tenths: Tenths,
  cold_zeros: Tenths,
  schedule: Schedule,
  first_length: Few,
  is_reheated: Bool,
  patience: Few,
  heat_tenths: Tenths,
  stretch: Few,
  escalates: Bool,
}

// These aren't round, or a move could tie with the limit for being hopeless.
const given = TemperatureRange { hot: 41.4213562, cold: 7.3205081 }

fn Choices.hot_acceptance(self) -> F64 { F64(@hot_tenths) / 10.0 }
fn Choices.cold_acceptance(self) -> F64 { 1.0 / F64(10.pow(@cold_zeros)) }
fn Choices.heat(self) -> F64 { F64(@heat_tenths) / 10.0 }

fn Choices.settings(self) -> Settings {
  calibration = Calibration {
    samples: @samples,
    hot_acceptance: @hot_acceptance(),
    cold_acceptance: @cold_acceptance(),
  }

  reheating = Reheating {
    patience: @patience,
    heat: @heat(),
    stretch: @stretch,
    escalates: @escalates,
  }

  Settings {
    temperatures: if @is_given { :given(given) } else { :calibrated(calibration) },
    schedule: @schedule,
    cooling_steps: @first_length,
    reheating: if @is_reheated { reheating } else { none },
  }
}

data Plain {
  ring: Ring,
  choices: Choices,
  rng: Rng,
  place: Int = 0,
  best: Int = 0,
  moves: Int = 0,
  last_best_step: Int = 0,
  sizes: List<F64> = [],
  late_gains: List<F64> = [],     // The improvements that were made after a cooling had ended.
  offers: List<F64> = [],         // The size of every move that was proposed.
  stalls: List<(F64, F64)> = [],  // The cost and the best cost at each reheat.
  reheated_to: F64 = 0.0,
  reheats: Int = 0,
  cycle: List<Bool> = [],  // For each step since the last cooling began, whether it found a best.
}

fn Plain.is_calibrating(self) -> Bool { not @choices.is_given and @sizes.size < @choices.samples }

fn Plain.length(self) -> Int { @choices.first_length * @choices.stretch.pow(@reheats) }

// The first temperature, and the cold end as it is now.
fn Plain.ends(self) -> (F64, F64) {
  if @choices.is_given { return (given.hot, given.cold) }

  mean = @sizes.sum() / F64(@sizes.size)
  smallest = (@sizes + @late_gains).sorted()[0]
  (mean / -@choices.hot_acceptance().ln(), smallest / -@choices.cold_acceptance().ln())
}

fn Plain.temperature(self) -> F64 {
  if @phase() != :cooling { return 0.0 }

  (first, cold) = @ends()
  hot = if @reheats == 0 { first } else { @reheated_to }
  done = F64(@cycle.size) / F64(@length())
  match @choices.schedule {
    :geometric => hot * (cold / hot).pow(done)
    :linear => hot + (cold - hot) * done
  }
}

fn Plain.is_trapped(self) -> Bool {
  [(cost_before, best_before), (cost, best)] = @stalls.last_items(2) else return false
  first = @ends().0
  cost_before - first <= cost <= cost_before + first and best >= best_before - 0.001 * first
}

fn Plain.reheat(edit self) {
  @stalls.push((@ring.costs[@place], @ring.costs[@best]))
  (first, cold) = @ends()
  usual = max(first * @choices.heat(), cold)
  hotter = min(@reheated_to * 10.0, (@offers.max() else 0.0) * 100.0)
  is_hotter = @choices.escalates and not @choices.is_given and @is_trapped() and hotter > usual
  @reheated_to = if is_hotter { hotter } else { usual }
  @reheats += 1
  @cycle.clear()
}

fn Plain.phase(self) -> Phase {
  if @is_calibrating() { return :calibrating }
  if @cycle.size < @length() { :cooling } else { :settling }
}

fn Plain.step(edit self, number: Int) {
  temperature = @temperature()
  is_calibrating = @is_calibrating()
  if @ring.propose(@place, edit @rng) is some(next) {
    rise = @ring.costs[next] - @ring.costs[@place]
    @offers.push(rise.abs())
    if is_calibrating and rise != 0.0 { @sizes.push(rise.abs()) }
    if @cycle.size >= @length() and rise < 0.0 { @late_gains.push(-rise) }

    // A hopeless move gets no draw, which has to match for the two to see the same numbers.
    is_hopeless = rise / temperature > 37.0
    if rise <= 0.0 or (not is_hopeless and @rng.float() < (-rise / temperature).exp()) {
      @place = next
      @moves += 1
    }
  }

  is_best = @ring.costs[@place] < @ring.costs[@best]
  if is_best {
    @best = @place
    @last_best_step = number
  }

  if is_calibrating { return }

  @cycle.push(is_best)
  patience = @choices.patience
  has_stalled = @cycle.size >= @length() + patience and not @cycle.last_items(patience).has(true)
  if has_stalled and @choices.is_reheated { @reheat() }
}

type Costs = List<i8> where it.size > 0

test "a run agrees with a plain annealer at every step" (costs: Costs, choices: Choices, seed: u8) {
  ring = Ring { costs: costs.map(cost => F64(cost)) }
  var run = Run.new(ring, 0, random.new(seed), choices.settings())
  var plain = Plain { ring, choices, rng: random.new(seed) }
  for step in 1..=200 {
    run.advance(1)
    plain.step(step)
    progress = run.progress()
    expect run.current() == plain.place and run.best() == plain.best
    expect (progress.temperature - plain.temperature()).abs() < 1e-9
    expect progress == Progress {
      steps: step,
      accepted: plain.moves,
      last_best_step: plain.last_best_step,
      start_cost: ring.costs[0],
      best_cost: ring.costs[plain.best],
      running_cost: ring.costs[plain.place],
      temperature: progress.temperature,
      phase: plain.phase(),
      reheats: plain.reheats,
    }
  }
}
