// Which changes in cost a run takes to be rounding, and what that does to its temperatures.
import anneal { Calibration, Reheating, Run, Settings }
import random
import ../helpers { next_reheat }
import ../problems { Ring }

// A ring of two places, whose first costs 0.
fn step_up(second: F64) -> Ring { Ring { costs: [0.0, second] } }

// The moves count as 2, 2, 2 and 6, so their mean is 3.
test "a sample that's rounding beside the largest move counts as one of the mean size" {
  (is_refining, temperature) = each((false, 3.0 / 2.0.ln()), (true, 2.0 / 1e9.ln()))
  settings = Settings { temperatures: :calibrated(Calibration { samples: 4 }) }
  var run = Run.new(step_up(1e-16), 0, random.new(each(1..=20)), settings)
  if is_refining { run.refine() }
  for second in [1e-16, 2.0, 1e-16, 6.0] {
    expect run.progress().phase == :calibrating
    run.change_problem(step_up(second))
    run.advance(1)
  }

  expect run.progress().phase == :cooling
  expect (run.progress().temperature - temperature).abs() < 1e-12
}

test "a hot end that came from rounding is raised once, and then the run's own rule takes over" {
  set_time_limit(120s)
  (escalates, is_refining, temperatures) = each(
    (true, false, [1.4427, 14.427, 100.0, 100.0]),
    (true, true, [1.4427, 14.427, 100.0, 100.0]),
    (false, false, [1.4427, 0.7213, 0.7213, 0.7213]),
    (false, true, [1.4427, 1.4427, 1.4427, 1.4427]),
  )

  settings = Settings { reheating: Reheating { escalates } }
  var run = Run.new(step_up(1e-16), 0, random.new(each(1..=20)), settings)
  if is_refining { run.refine() }
  run.advance(200)
  run.change_problem(step_up(1.0))
  for at, due in [11_200, 32_200, 73_200, 154_200] {
    (step, temperature) = next_reheat(edit run)
    expect step == due and temperature.to_fixed(4) == temperatures[at].to_fixed(4)
  }
}

test "a huge penalty makes real moves look like rounding, and a forbidden move doesn't" {
  (penalty, cold_end) = each((1e18, 4.8255e16), (F64.infinity(), 0.048255))
  var run = Run.new(Ring { costs: [0.0, 1.0, penalty] }, 0, random.new(each(1..=20)))
  run.refine()
  while run.progress().phase == :calibrating { run.advance(1) }
  expect (run.progress().temperature / cold_end - 1.0).abs() < 1e-5
}
