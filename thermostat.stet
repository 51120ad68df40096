// Decides the temperature of each step. It knows nothing of states or moves.
import ./cooling { Cooling, Count, Schedule, TemperatureRange }

pub data Settings {
  temperatures: TemperatureRange,
  schedule: Schedule = :geometric,
  cooling_steps: Count = 10_000,
}

// While a run is settling its temperature is 0, so it only takes moves that are no worse.
pub type Phase = cooling | settling

pub type Thermostat { settings: Settings, cooling: Cooling }

pub fn Thermostat.new(settings: Settings) -> Thermostat {
  cooling = Cooling.new(settings.schedule, settings.temperatures, settings.cooling_steps)
  Thermostat { settings, cooling }
}

pub fn Thermostat.temperature(self) -> F64 { @cooling.temperature }

pub fn Thermostat.phase(self) -> Phase {
  if @cooling.is_done() { :settling } else { :cooling }
}

// Ends a step.
pub fn Thermostat.tick(edit self) { @cooling.tick() }
