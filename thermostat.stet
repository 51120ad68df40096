// Decides the temperature of each step. It knows nothing of states or moves.
import bytes { Bytes }
import json { Json }
import ./calibration { Calibration, Sampler }
import ./cooling { Cooling, Count, Schedule, Temperature, TemperatureRange }
import ./costs { Cost, Standing }
import ./escape { Escape }
import ./refinement { Refinement }
import ./rounding { Rounding }

pub data Settings {
  temperatures: Temperatures = :calibrated(Calibration {}),
  schedule: Schedule = :geometric,
  cooling_steps: Count = 10_000,  // How long the first cooling takes.
  reheating: Reheating? = Reheating {},
}

pub type Temperatures = calibrated(Calibration) | given(TemperatureRange)

pub type Fraction = F64 where 0.0 < it <= 1.0

pub data Reheating {
  // A run has stalled once it has spent this many steps in a row settling with no new best.
  patience: Count = 1000,

  // What a stalled run is usually reheated to, as a fraction of its hot end. That's the given or
  // calibrated one, unless it came from rounding and has since been raised.
  heat: Fraction = 0.5,

  // How many times longer each cooling is than the last. A run can't know how far it will be
  // advanced, so this is how a long one comes to cool slowly.
  stretch: Count = 2,

  // Whether a run that keeps coming back to the same dip is reheated hotter each time. That never
  // happens if its temperatures were given.
  escalates: Bool = true,
}

// While a run is calibrating or settling its temperature is 0, so it only takes moves that are no
// worse.
pub type Phase = calibrating | cooling | settling

pub type Thermostat {
  pub readonly settings: Settings,
  stage: Stage,
  pub readonly reheats: Size = 0,
  escape: Escape = Escape.new(),
  rounding: Rounding = Rounding.new(),
  refinement: Refinement? = none,  // It's none unless the run is refining.
}
  // Only a run that escalates is hotter than the range, and given temperatures are never changed.
  claim if @stage is :annealing(whole, cooling) {
    cooling.range.hot <= whole.hot
      or (@settings.escalates() and cooling.range.hot <= @escape.ceiling)
  }

  claim if @settings.temperatures is :given(given) {
    @stage is :annealing(whole, _) and whole == given
  }

  claim every pub method { identical(@settings, old @settings) }

// Checkpoints keep the name that the field was first saved under.
pub Thermostat is Json, Bytes { rounding as "stopgap" }

// The range is what each reheat is measured from. Its hot end is the first cooling's, unless that
// came from rounding and has been raised.
type Stage = sampling(Sampler) | annealing(TemperatureRange, Cooling)

pub fn Thermostat.new(settings: Settings) -> Thermostat {
  stage: Stage = match settings.temperatures {
    :calibrated(calibration) => :sampling(Sampler.new(calibration))
    :given(range) => first_cooling(settings, range)
  }

  Thermostat { settings, stage }
}

pub fn Thermostat.temperature(self) -> F64 {
  claim result == 0.0 or @phase() == :cooling
  claim if @settings.temperatures is :given(given) { result <= given.hot }

  match @stage {
    :sampling(_) => 0.0
    :annealing(_, cooling) => cooling.temperature
  }
}

pub fn Thermostat.phase(self) -> Phase {
  match @stage {
    :sampling(_) => :calibrating
    :annealing(_, cooling) => if cooling.is_done() { :settling } else { :cooling }
  }
}

pub fn Thermostat.is_refining(self) -> Bool { @refinement is not none }

// Starts over with a cooling that's held at the cold end, unless it has yet to be calibrated.
pub fn Thermostat.refine(edit self, best_cost: Cost) {
  claim @is_refining() and @starts_cold_from(old self)

  @refinement = Refinement { best_before: best_cost }
  if @stage is :annealing(range, _) { @stage = held_cooling(@settings, range) }
}

// Takes note of a changed problem, by what the same two states cost before and after it. The answer
// may then have been replaced, so `best_cost` is what a refining run's gain now counts from.
pub fn Thermostat.note_change(edit self, was: Standing, now: Standing, best_cost: Cost) {
  claim @keeps_place_of(old self) and @gains_from(best_cost)

  @escape.add_shift(was, now)
  if edit @refinement is some(refinement) { refinement.best_before = best_cost }
}

// It has taken at least this many steps, since each of the things that are added up here takes one.
pub fn Thermostat.steps_counted(self) -> Int {
  match @stage {
    :sampling(sampler) => @reheats + sampler.count + sampler.ignored
    :annealing(_, cooling) => @reheats + cooling.age
  }
}

// Takes note of a move that was proposed from a state of this cost.
pub fn Thermostat.observe(edit self, delta: F64, cost: F64) {
  proved require delta.is_finite()

  claim identical(@temperature(), (old self).temperature()) and @phase() == (old self).phase()

  @escape.observe(delta)
  @rounding.observe(delta, cost)
  match edit @stage {
    :sampling(sampler) => sampler.add(delta, cost, @rounding)
    :annealing(range, cooling) => if cooling.is_done()
        and @settings.temperatures is :calibrated(calibration) {
      calibration.lower_cold_end(edit range, delta, cost, @rounding)
    }
  }
}

// Ends a step, and returns whether that reheated the run.
pub fn Thermostat.tick(edit self, steps_since_best: Int, standing: Standing) -> Bool {
  proved require @phase() == :calibrating or @steps_counted() < Size.largest()

  claim result == (@reheats != old @reheats)

  // A cooling is never cut short, and a run that's still finding new bests is left alone.
  claim if @reheats != old @reheats { (old self).phase() == :settling and steps_since_best > 0 }

  // A run is reheated exactly when it has settled, and found nothing, for as long as its patience.
  claim @reheats == old @reheats + if (old self).is_due(steps_since_best) { 1 } else { 0 }

  claim if @reheats != old @reheats { @phase() == :cooling and @temperature() > 0.0 }

  // A run that stalls just where it last did is reheated ten times hotter, or to the ceiling.
  claim if @reheats != old @reheats and @settings.escalates() and not @is_refining() {
    @escape.last_stall == standing
      and (old @escape.last_stall != standing
        or @temperature() >= 10.0 * (old self).hot_end()
        or @temperature() >= @escape.ceiling)
  }

  // No reheat is colder than the cold end.
  claim if @reheats != old @reheats {
    @stage is :annealing(range, _) and @temperature() >= range.cold
  }

  claim @is_refining() == (old self).is_refining()
  claim if @reheats == old @reheats { identical(@escape, old @escape) }

  // Unless it's reheated, a cooling gets one step nearer to its end.
  claim if @reheats == old @reheats and old @stage is :annealing(_, was) {
    @stage is :annealing(_, now) and now.steps_settled() == was.steps_settled() + 1
  }

  match edit @stage {
    :sampling(sampler) => if sampler.range() is some(range) {
      @end_calibration(range, sampler.has_given_up(), standing.best_cost)
    }
    :annealing(_, cooling) => {
      cooling.tick()
      if @settings.reheating is some(rule) and rule.has_stalled(cooling, steps_since_best) {
        @reheat(rule, standing)
        return true
      }
    }
  }

  false
}

fn Thermostat.end_calibration(
  edit self,
  range: TemperatureRange,
  has_given_up: Bool,
  best_cost: Cost,
) {
  proved require @phase() == :calibrating

  @rounding.note_calibration(has_given_up)
  @stage = first_cooling(@settings, range)
  if @is_refining() { @refine(best_cost) }
}

// Begins the next cooling, after the last one has ended in this stall.
fn Thermostat.reheat(edit self, rule: Reheating, stall: Standing) {
  proved require @phase() == :settling and @reheats < Size.largest()

  :annealing(range, cooling) = edit @stage else panic("only a run that has cooled can stall")
  last = cooling.range.hot
  is_raised = @settings.temperatures is :calibrated(calibration)
    and calibration.raise_hot_end(edit range, stall.cost, edit @rounding)

  // The first of these that applies sets the heat. A hot end that has just been raised is used in
  // full, as the first one was.
  heat = if is_raised {
    range.hot
  } else if @refinement is some(refinement) {
    hottest = if @settings.escalates() { max(range.hot, @escape.ceiling) } else { range.hot }
    refinement.heat_after(last, stall).clamp(range.cold, hottest)
  } else {
    rule.usual_heat(range)
  }

  // The rule for dips can only add to that. A refining run has its own rule, and only shares the
  // ceiling.
  watches_for_dips = @settings.escalates() and @refinement is none
  is_trapped = watches_for_dips and @escape.has_come_back(stall, scale: range.hot)
  hot = if is_trapped { max(heat, @escape.hotter_than(last)) } else { heat }
  prove hot <= range.hot or (@settings.escalates() and hot <= @escape.ceiling)

  // The next stall will be compared with this one.
  if watches_for_dips { @escape.note_stall(stall) }
  if edit @refinement is some(refinement) { refinement.best_before = stall.best_cost }

  next = TemperatureRange { hot, cold: range.cold }
  cooling = Cooling.new(@settings.schedule, next, rule.length(cooling.length))
  @reheats += 1
}

// Whether the step that's ending completes a stall.
pub spec fn Thermostat.is_due(self, steps_since_best: Int) -> Bool {
  @settings.reheating is some(rule)
    and @stage is :annealing(_, cooling)
    and cooling.steps_settled() + 1 >= rule.patience
    and steps_since_best >= rule.patience
}

// It's the earlier thermostat, with a new first cooling at the cold end if that had been
// calibrated.
pub spec fn Thermostat.starts_cold_from(self, earlier: Thermostat) -> Bool {
  @reheats == earlier.reheats
    and identical(@escape, earlier.escape)
    and identical(@rounding, earlier.rounding)
    and match earlier.stage {
      :sampling(_) => identical(@stage, earlier.stage)
      :annealing(range, _) => @stage is :annealing(kept, cooling)
        and kept == range
        and cooling.steps_settled() == -@settings.cooling_steps
        and @temperature() == range.cold
    }
}

// It's the earlier thermostat, apart from what it notes of a changed problem.
pub spec fn Thermostat.keeps_place_of(self, earlier: Thermostat) -> Bool {
  identical(@stage, earlier.stage)
    and @reheats == earlier.reheats
    and @escape.ceiling == earlier.escape.ceiling
    and @escape.last_stall == earlier.escape.last_stall
    and identical(@rounding, earlier.rounding)
    and @is_refining() == earlier.is_refining()
}

// If it's refining, the latest cooling's gain is counted from this cost.
pub spec fn Thermostat.gains_from(self, best_cost: F64) -> Bool {
  if @refinement is some(refinement) { refinement.best_before == best_cost } else { true }
}

// The temperature that the latest cooling began at.
spec fn Thermostat.hot_end(self) -> F64 {
  if @stage is :annealing(_, cooling) { cooling.range.hot } else { 0.0 }
}

// The most worse moves in a row that calibration can still turn down.
pub spec fn Thermostat.refusals_left(self) -> Int {
  if @stage is :sampling(sampler) { sampler.refusals_left() } else { 0 }
}

fn Settings.escalates(self) -> Bool {
  @temperatures is :calibrated(_) and @reheating is some(rule) and rule.escalates
}

fn first_cooling(settings: Settings, range: TemperatureRange) -> Stage {
  :annealing(range, Cooling.new(settings.schedule, range, settings.cooling_steps))
}

fn held_cooling(settings: Settings, range: TemperatureRange) -> Stage {
  held = TemperatureRange { hot: range.cold, cold: range.cold }
  :annealing(range, Cooling.new(settings.schedule, held, settings.cooling_steps))
}

// Only steps after the cooling count. A hot run finds no new bests even when all is well, so to
// count those would keep it hot forever.
fn Reheating.has_stalled(self, cooling: Cooling, steps_since_best: Int) -> Bool {
  cooling.has_settled_for(@patience) and steps_since_best >= @patience
}

fn Reheating.usual_heat(self, range: TemperatureRange) -> Temperature {
  max(range.hot * @heat, range.cold)
}

// No run gets to the end of the longest cooling that an Int can count, so nothing is lost there.
fn Reheating.length(self, last: Count) -> Count { last.saturating_mul(@stretch) }
