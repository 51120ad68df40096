// Compares the package with a plain annealer, which has no deltas, works out each temperature from
// scratch and shares none of the package's code.
import anneal { Calibration, Phase, Progress, Reheating, Run, Schedule, Settings }
import random { Rng }
import ../problems { Ring }

data Plain {
  ring: Ring,
  schedule: Schedule,
  rng: Rng,
  place: Int = 0,
  best: Int = 0,
  moves: Int = 0,
  last_best_step: Int = 0,
  sizes: List<F64> = [],
  late_gains: List<F64> = [],  // The improvements that were made after a cooling had ended.
  reheats: Int = 0,
  cycle: List<Bool> = [],  // For each step since the last cooling began, whether it found a best.
}

const samples = 4
const first_length = 6
const patience = 3

fn Plain.length(self) -> Int { first_length * 2.pow(@reheats) }

fn Plain.temperature(self) -> F64 {
  if @sizes.size < samples or @cycle.size >= @length() { return 0.0 }

  cold = (@sizes + @late_gains).sorted()[0] / 1e9.ln()
  first = @sizes.sum() / F64(samples) / 2.0.ln()
  hot = if @reheats == 0 { first } else { first / 2.0 }
  done = F64(@cycle.size) / F64(@length())
  match @schedule {
    :geometric => hot * (cold / hot).pow(done)
    :linear => hot + (cold - hot) * done
  }
}

fn Plain.phase(self) -> Phase {
  if @sizes.size < samples { return :calibrating }
  if @cycle.size < @length() { :cooling } else { :settling }
}

fn Plain.step(edit self, number: Int) {
  temperature = @temperature()
  is_calibrating = @sizes.size < samples
  if @ring.propose(@place, edit @rng) is some(next) {
    rise = @ring.costs[next] - @ring.costs[@place]
    if is_calibrating and rise != 0.0 { @sizes.push(rise.abs()) }
    if @cycle.size >= @length() and rise < 0.0 { @late_gains.push(-rise) }

    // A hopeless move gets no draw, which has to match for the two to see the same numbers.
    is_hopeless = rise / temperature > 37.0
    if rise <= 0.0 or (not is_hopeless and @rng.float() < (-rise / temperature).exp()) {
      @place = next
      @moves += 1
    }
  }

  is_best = @ring.costs[@place] < @ring.costs[@best]
  if is_best {
    @best = @place
    @last_best_step = number
  }

  if is_calibrating { return }

  @cycle.push(is_best)
  if @cycle.size >= @length() + patience and not @cycle.last_items(patience).has(true) {
    @reheats += 1
    @cycle.clear()
  }
}

type Costs = List<i8> where it.size > 0

test "a run agrees with a plain annealer at every step" (
  costs: Costs,
  schedule: Schedule,
  seed: u8,
) {
  ring = Ring { costs: costs.map(cost => F64(cost)) }
  settings = Settings {
    temperatures: :calibrated(Calibration { samples }),
    schedule,
    cooling_steps: first_length,
    reheating: Reheating { patience },
  }

  var run = Run.new(ring, 0, random.new(seed), settings)
  var plain = Plain { ring, schedule, rng: random.new(seed) }
  for step in 1..=200 {
    run.advance(1)
    plain.step(step)
    progress = run.progress()
    expect run.current() == plain.place and run.best() == plain.best
    expect (progress.temperature - plain.temperature()).abs() < 1e-9
    expect progress == Progress {
      steps: step,
      accepted: plain.moves,
      last_best_step: plain.last_best_step,
      start_cost: ring.costs[0],
      best_cost: ring.costs[plain.best],
      running_cost: ring.costs[plain.place],
      temperature: progress.temperature,
      phase: plain.phase(),
      reheats: plain.reheats,
    }
  }
}
