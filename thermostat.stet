// Decides the temperature of each step. It knows nothing of states or moves.
import ./calibration { Calibration, Sampler }
import ./cooling { Cooling, Count, Schedule, TemperatureRange }

pub data Settings {
  temperatures: Temperatures = :calibrated(Calibration {}),
  schedule: Schedule = :geometric,
  cooling_steps: Count = 10_000,
}

pub type Temperatures = calibrated(Calibration) | given(TemperatureRange)

// While a run is calibrating or settling its temperature is 0, so it only takes moves that are no
// worse.
pub type Phase = calibrating | cooling | settling

pub type Thermostat { settings: Settings, stage: Stage }

type Stage = sampling(Sampler) | annealing(Cooling)

pub fn Thermostat.new(settings: Settings) -> Thermostat {
  stage: Stage = match settings.temperatures {
    :calibrated(calibration) => :sampling(Sampler.new(calibration))
    :given(range) => first_cooling(settings, range)
  }

  Thermostat { settings, stage }
}

pub fn Thermostat.temperature(self) -> F64 {
  match @stage {
    :sampling(_) => 0.0
    :annealing(cooling) => cooling.temperature
  }
}

pub fn Thermostat.phase(self) -> Phase {
  match @stage {
    :sampling(_) => :calibrating
    :annealing(cooling) => if cooling.is_done() { :settling } else { :cooling }
  }
}

// Takes note of a move that was proposed from a state of this cost.
pub fn Thermostat.observe(edit self, delta: F64, cost: F64) {
  if edit @stage is :sampling(sampler) { sampler.add(delta, cost) }
}

// Ends a step.
pub fn Thermostat.tick(edit self) {
  match edit @stage {
    :sampling(sampler) => if sampler.range() is some(range) {
      @stage = first_cooling(@settings, range)
    }
    :annealing(cooling) => cooling.tick()
  }
}

fn first_cooling(settings: Settings, range: TemperatureRange) -> Stage {
  :annealing(Cooling.new(settings.schedule, range, settings.cooling_steps))
}
