import ./costs { Standing }

const unmoved = Standing { cost: 1.0, best_cost: 1.0 }

fn thermostat(reheating: Reheating?) -> Thermostat {
  range = TemperatureRange { hot: 9.0, cold: 1.0 }
  Thermostat.new(Settings {
    temperatures: :given(range),
    schedule: :linear,
    cooling_steps: 2,
    reheating,
  })
}

// The temperature of each step, if new bests come at the steps that are listed.
fn temperatures(take thermostat: Thermostat, steps: Int, bests: [Int] = []) -> List<F64> {
  var seen = List<F64>(), last_best = 0
  for step in 1..=steps {
    seen.push(thermostat.temperature())
    if bests.has(step) { last_best = step }
    _ = thermostat.tick(steps_since_best: step - last_best, unmoved)
  }

  seen
}

// Is reheated at every other step.
fn hasty(temperatures: Temperatures, escalates: Bool = true) -> Thermostat {
  reheating = Reheating { patience: 1, stretch: 1, escalates }
  Thermostat.new(Settings { temperatures, cooling_steps: 1, reheating })
}

// Takes a step in which this move is proposed, from a state of this cost.
fn Thermostat.offer(edit self, delta: F64, cost: F64) {
  @observe(delta, cost)
  _ = @tick(steps_since_best: 1, unmoved)
}

// A hasty thermostat that has just been calibrated on this one move.
fn calibrated_on(delta: F64, cost: F64, escalates: Bool = true) -> Thermostat {
  var heater = hasty(:calibrated(Calibration { samples: 1 }), escalates)
  heater.offer(delta, cost)
  heater
}

// Takes a hasty thermostat to a stall at this cost and best cost, and returns its reheat.
fn Thermostat.stall_at(edit self, cost: F64, best_cost: F64) -> F64 {
  for _ in 0..2 { _ = @tick(steps_since_best: 1, Standing { cost, best_cost }) }
  @temperature()
}

test "each stall reheats to the same temperature, and cools for longer" {
  expect temperatures(thermostat(Reheating { patience: 2 }), 12)
    == [9.0, 5.0, 0.0, 0.0, 4.5, 3.625, 2.75, 1.875, 0.0, 0.0, 4.5, 4.0625]
}

test "a new best starts the wait again" {
  expect temperatures(thermostat(Reheating { patience: 2 }), 7, bests: [4])
    == [9.0, 5.0, 0.0, 0.0, 0.0, 0.0, 4.5]
}

test "even the least patience lets a cooling finish" {
  expect temperatures(thermostat(Reheating { patience: 1, heat: 1.0, stretch: 1 }), 6)
    == [9.0, 5.0, 0.0, 9.0, 5.0, 0.0]
}

test "a reheat is never colder than the cold end" {
  expect temperatures(thermostat(Reheating { patience: 1, heat: 0.001 }), 5)
    == [9.0, 5.0, 0.0, 1.0, 1.0]
}

test "the largest stretch and patience don't overflow" {
  expect temperatures(thermostat(Reheating { patience: 1, stretch: Int.max_value() }), 5)
    == [9.0, 5.0, 0.0, 4.5, 4.5]
  expect temperatures(thermostat(Reheating { patience: Int.max_value() }), 5)
    == [9.0, 5.0, 0.0, 0.0, 0.0]
}

test "with no reheating, it stays at 0" {
  expect temperatures(thermostat(none), 3000)[2..].all(temperature => temperature == 0.0)
}

// The first reheat's range, if a move with this delta is proposed at the given step. Step 1 is the
// only sample, steps 2 and 3 cool, and step 4 settles.
fn range_after(temperatures: Temperatures, delta: F64, at: Int) -> TemperatureRange {
  reheating = Reheating { patience: 1 }
  var heater = Thermostat.new(Settings { temperatures, cooling_steps: 2, reheating }), step = 1
  while heater.reheats == 0 {
    heater.observe(if step == at { delta } else { 1000.0 }, cost: 1.0)
    _ = heater.tick(steps_since_best: step, unmoved)
    step += 1
  }

  :annealing(range, _) = heater.stage else panic("it has been reheated")
  range
}

test "only a small improvement after the cooling lowers the cold end" {
  calibrated = Temperatures.calibrated(Calibration { samples: 1 })
  first = range_after(calibrated, 1000.0, at: 4)
  lowered = range_after(calibrated, -1.0, at: 4)
  expect lowered.hot == first.hot and (lowered.cold * 1000.0 - first.cold).abs() < 1e-9

  expect range_after(calibrated, each(1.0, -5000.0, -1e-16), at: 4) == first
  expect range_after(calibrated, -1.0, at: 3) == first
}

test "temperatures that were given are never changed" {
  range = TemperatureRange { hot: 900.0, cold: 100.0 }
  expect range_after(:given(range), -1.0, at: 3) == range
}

// The hot end of each reheat as a multiple of the first temperature, which is 1 / ln 2, if the run
// stalls at each of these costs and best costs in turn. Its one sample is a move of 1.
fn reheats_after(stalls: [(F64, F64)], largest_move: F64 = 1e6) -> List<F64> {
  var heater = calibrated_on(1.0, cost: 100.0), multiples = List<F64>()
  first = heater.temperature()
  for (cost, best_cost) in stalls {
    heater.observe(largest_move, cost)
    multiples.push((heater.stall_at(cost, best_cost) / first * 10.0).round() / 10.0)
  }

  multiples
}

test "each return to the same cost is reheated ten times hotter, up to the ceiling" {
  same = List.filled(6, (9.0, 9.0))
  expect reheats_after(same) == [0.5, 5.0, 50.0, 500.0, 5000.0, 50_000.0]
  expect reheats_after(same, largest_move: each(3.0, -3.0)) == [0.5, 5.0, 50.0, 207.9, 207.9, 207.9]
}

test "a run that stalls at another cost is back at the usual heat, until it's trapped there" {
  elsewhere = each(7.5, 10.5)
  expect reheats_after([(9.0, 0.0), (9.0, 0.0), (9.0, 0.0), (elsewhere, 0.0), (elsewhere, 0.0)])
    == [0.5, 5.0, 50.0, 0.5, 5.0]
}

test "a cost within the first temperature of the last is the same dip" {
  expect reheats_after([(9.0, 0.0), (each(7.6, 10.4), 0.0)]) == [0.5, 5.0]
}

test "a better answer is getting somewhere, unless it gains under a thousandth of that" {
  expect reheats_after([(9.0, 9.0), (8.9985, 8.9985)]) == [0.5, 0.5]
  expect reheats_after([(9.0, 9.0), (8.9986, 8.9986)]) == [0.5, 5.0]
}

// At a cost of 1, a move that's rounding, or a real one of about this many decimal digits.
type Offer = rounding | rise(Digits) | fall(Digits)
type Digits = Int where -14 <= it <= 20
type Few = Int where 1 <= it <= 4
type Tenths = Int where 1 <= it <= 9

fn Offer.delta(self) -> F64 {
  match self {
    :rounding => F64.epsilon()
    :rise(digits) => 10.0.powi(digits)
    :fall(digits) => -(10.0.powi(digits))
  }
}

test "after measuring rounding, a run is hot enough for every real move by its next reheat" (
  first: Offer,
  later: List<Offer>,
  extra_samples: Few,
  heat_tenths: Tenths,
  escalates: Bool,
) {
  heat = F64(heat_tenths) / 10.0
  var heater = Thermostat.new(Settings {
    temperatures: :calibrated(Calibration { samples: 1 + extra_samples, patience: 2 }),
    cooling_steps: 2,
    reheating: Reheating { patience: 2, heat, stretch: 1, escalates },
  })

  var needed = 0.0, hottest = 0.0
  for offer in [first, :rounding, :rounding][..] + later + List.filled(10, Offer.rounding) {
    if offer != :rounding { needed = max(needed, offer.delta().abs() / 2.0.ln()) }
    reheats = heater.reheats
    heater.observe(offer.delta(), cost: 1.0)
    _ = heater.tick(steps_since_best: 2, unmoved)
    hottest = max(hottest, heater.temperature())
    if heater.reheats > reheats {
      expect hottest >= needed and heater.temperature() >= needed * heat
    }
  }

  expect heater.reheats > 0
}

// The hot ends of the first cooling and three reheats, if it's calibrated on the first moves, is
// then offered one more, and from then on only meets rounding.
fn hot_ends(first: [F64], then: F64) -> List<F64> {
  var heater = hasty(:calibrated(Calibration { samples: 1, patience: 2 }), escalates: false)
  for delta in first { heater.offer(delta, cost: 1.0) }
  var ends: List<F64> = [heater.temperature()]
  heater.observe(then, cost: 1.0)
  for _ in 0..3 {
    heater.observe(F64.epsilon(), cost: 1.0)
    ends.push(heater.stall_at(1.0, 1.0))
  }

  ends
}

test "only a real move raises a hot end, and only one that came from rounding" {
  (tiny, larger) = (F64.epsilon(), 16.0 * F64.epsilon())
  (cool, hot) = (tiny / 2.0.ln(), 1.0 / 2.0.ln())
  expect hot_ends([tiny, tiny, tiny], then: larger) == [cool, cool / 2.0, cool / 2.0, cool / 2.0]
  expect hot_ends([tiny, tiny, tiny], then: 1.0) == [cool, hot, hot / 2.0, hot / 2.0]
  expect hot_ends([tiny, 1.0], then: 1000.0) == [hot, hot / 2.0, hot / 2.0, hot / 2.0]
}

test "a hot end is raised once a move shows it to be rounding, and by each larger move after that" {
  var heater = calibrated_on(16.0 * F64.epsilon(), cost: 0.0, escalates: false)
  first = heater.temperature()
  for (largest, heat) in [(0.99, first / 2.0), (1.01, 1.01 / 2.0.ln()), (5.0, 5.0 / 2.0.ln())] {
    heater.observe(largest, cost: 0.0)
    expect heater.stall_at(0.0, 0.0) == heat
  }
}

test "a trapped run whose hot end is raised starts there, unless the rule for dips is hotter" {
  var heater = calibrated_on(16.0 * F64.epsilon(), cost: 0.0)
  heater.observe(2.0, cost: 0.0)
  first = heater.stall_at(0.0, 0.0)
  (largest, heat) = each((3.0, 10.0 * first), (30.0, 30.0 / 2.0.ln()))
  heater.observe(largest, cost: 0.0)
  expect first == 2.0 / 2.0.ln() and heater.stall_at(0.0, 0.0) == heat
}

test "refining holds the cold end for as long as a first cooling, wherever it begins" {
  var heater = thermostat(Reheating { patience: 2 })
  for step in 1..=each(0..12) { _ = heater.tick(steps_since_best: step, unmoved) }
  heater.refine(best_cost: 1.0)
  expect temperatures(heater, 11) == [1.0, 1.0, 0.0, 0.0, 9.0, 7.0, 5.0, 3.0, 0.0, 0.0, 9.0]
}

test "with no reheating, refining has one cooling and then stays at 0" {
  var heater = thermostat(none)
  heater.refine(best_cost: 1.0)
  expect temperatures(heater, 3000) == [1.0, 1.0][..] + List.filled(2998, 0.0)
}

// The reheats of a run that's refining an answer of 100, if it stalls at each of these in turn.
fn refined(stalls: [(F64, F64)], hot: F64 = 1000.0, cold: F64 = 1.0) -> List<F64> {
  var heater = hasty(:given(TemperatureRange { hot, cold }))
  heater.observe(1e6, cost: 100.0)
  heater.refine(best_cost: 100.0)
  stalls.map(((cost, best_cost)) => heater.stall_at(cost, best_cost))
}

test "a refining run that stalls more than T above its answer cools off, even if it has gained" {
  expect refined([(100.0, 100.0), (110.5, 100.0)]) == [10.0, 2.5]
  expect refined([(100.0, 100.0), (60.5, 50.0)]) == [10.0, 2.5]
  expect refined([(100.0, 100.0), (110.0, 100.0)]) == [10.0, 100.0]
}

test "a refining run that has gained more than T in its last cooling is a little hotter" {
  expect refined([(100.0, 100.0), (each(89.5, 99.5), 89.5)]) == [10.0, 15.0]
  expect refined([(100.0, 100.0), (90.0, 90.0)]) == [10.0, 100.0]
  expect refined([(50.0, 50.0), (50.0, 50.0)]) == [1.5, 15.0]
}

test "a refining run stays within the range that was given, even if its numbers overflow" {
  expect refined([(200.0, 100.0)]) == [1.0]
  expect refined(List.filled(3, (100.0, 100.0)), hot: 50.0) == [10.0, 50.0, 50.0]

  (most, least) = (F64.max_value(), 5e-324)
  expect refined([(100.0, 100.0), (most, -most)], hot: most, cold: most / 8.0) == [most, most / 4.0]
  expect refined([(200.0, 100.0)], cold: least) == [least]
}

test "a refining run passes a calibrated hot end only if it escalates, and stops at the ceiling" {
  (escalates, hottest) = each((true, 300.0), (false, 3.0 / 2.0.ln()))
  var heater = hasty(:calibrated(Calibration { samples: 1 }), escalates)
  heater.refine(best_cost: 1.0)
  expect heater.phase() == :calibrating

  heater.offer(3.0, cost: 1.0)
  cold = 3.0 / -Calibration {}.cold_acceptance.ln()
  expect heater.temperature() == cold and heater.stall_at(1.0, 1.0) == 10.0 * cold
  for _ in 0..2 { _ = heater.stall_at(1.0, 1.0) }
  expect heater.stall_at(1.0, 1.0) == hottest
}

test "a refining run can reach a hot end that's above the ceiling" {
  var heater = hasty(:calibrated(Calibration { samples: 1, hot_acceptance: 0.9999 }))
  heater.offer(1.0, cost: 1.0)
  hot = heater.temperature()
  heater.refine(best_cost: 1.0)
  for _ in 0..6 { _ = heater.stall_at(1.0, 1.0) }
  expect heater.temperature() == hot and hot > heater.escape.ceiling
}

test "what a refining run gains as it calibrates isn't a gain of its first cooling" {
  var heater = hasty(:calibrated(Calibration { samples: 1 }))
  heater.refine(best_cost: 100.0)
  heater.offer(-99.0, cost: 100.0)
  cold = heater.temperature()
  expect heater.stall_at(1.0, 1.0) == 10.0 * cold
}

test "a refining run starts at a hot end that's raised from rounding, and goes on from there" {
  var heater = hasty(:calibrated(Calibration { samples: 1, patience: 2 }), each(true, false))
  heater.refine(best_cost: 1.0)
  while heater.phase() == :calibrating { heater.offer(F64.epsilon(), cost: 1.0) }
  heater.observe(1.0, cost: 1.0)
  hot = 1.0 / 2.0.ln()
  expect heater.stall_at(-9.0, -9.0) == hot
  expect heater.stall_at(-9.0, -9.0) == if heater.settings.escalates() { 10.0 * hot } else { hot }
}

// A hasty thermostat whose first temperature is 1 / ln 2, after one stall.
fn stalled_once(cost: F64, best_cost: F64) -> Thermostat {
  var heater = calibrated_on(1.0, cost: 100.0)
  heater.observe(1e6, cost: 100.0)
  _ = heater.stall_at(cost, best_cost)
  heater
}

// Whether a stall at these costs is reheated hotter than the last one was.
fn Thermostat.is_trapped_at(edit self, cost: F64, best_cost: F64) -> Bool {
  last = @temperature()
  @stall_at(cost, best_cost) > last
}

// A change that adds these to the current state's cost and to the answer's.
fn Thermostat.change_by(edit self, current: F64, answer: F64) {
  now = Standing { cost: 50.0 + current, best_cost: 9.0 + answer }
  @note_change(Standing { cost: 50.0, best_cost: 9.0 }, now, now.best_cost)
}

test "each change widens a dip by as much as it moved the current state or the answer" {
  var heater = stalled_once(50.0, best_cost: 9.0)
  for (current, answer) in each<List<(F64, F64)>>(
    [(5.0, 0.0)],
    [(2.0, -5.0)],
    [(3.0, 1.0), (-2.0, -1.0)],
  ) {
    heater.change_by(current, answer)
  }

  (gap, is_trapped) = each((0.0, true), (6.4, true), (6.5, false))
  expect heater.is_trapped_at(50.0 + each(gap, -gap), best_cost: 9.0) == is_trapped
}

test "a better answer isn't getting somewhere if a change has moved a cost" {
  var heater = stalled_once(50.0, best_cost: 9.0)
  (current, answer, is_trapped) = each((0.001, 0.0, true), (0.0, 0.001, true), (0.0, 0.0, false))
  heater.change_by(current, answer)
  expect heater.is_trapped_at(50.0, best_cost: 8.0) == is_trapped
}

test "a change only counts at the next stall" {
  var heater = stalled_once(50.0, best_cost: 9.0)
  heater.change_by(5.0, 0.0)
  expect heater.is_trapped_at(55.0, best_cost: 9.0)
  (cost, best_cost) = each((56.5, 9.0), (55.0, 8.0))
  expect not heater.is_trapped_at(cost, best_cost)
}

test "changes that move a cost further than a float can hold leave a finite margin" {
  var heater = stalled_once(0.0, best_cost: 0.0)
  (low, high) = (-F64.max_value(), F64.max_value())
  heater.note_change(
    Standing { cost: low, best_cost: low },
    Standing { cost: high, best_cost: high },
    high,
  )
  expect heater.is_trapped_at(high, best_cost: high)
}

test "a change that leaves the costs as they were leaves the rule for dips exactly" (
  stall: Standing,
  standing: Standing,
) {
  var heater = stalled_once(stall.cost, stall.best_cost)
  was = copy heater.escape
  heater.note_change(standing, standing, standing.best_cost)
  expect heater.escape == was and heater.escape.last_stall == stall
}

test "a refining run's gain counts from just after a change" {
  var heater = hasty(:given(TemperatureRange { hot: 1000.0, cold: 1.0 }))
  heater.refine(best_cost: 100.0)
  was = Standing { cost: 90.0, best_cost: 90.0 }
  heater.note_change(was, Standing { cost: 50.0, best_cost: 300.0 }, best_cost: 50.0)
  (answer, heat) = each((50.0, 10.0), (48.0, 1.5))
  expect heater.stall_at(answer, answer) == heat
}
