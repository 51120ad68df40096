fn range_of(deltas: [F64], calibration: Calibration, cost: F64 = 0.0) -> TemperatureRange? {
  var sampler = Sampler.new(calibration), rounding = Rounding.new()
  for delta in deltas {
    rounding.observe(delta, cost)
    sampler.add(delta, cost, rounding)
  }

  sampler.range()
}

// What a run knows of rounding, if this is the largest real move that it has met.
fn after_move_of(size: F64) -> Rounding {
  var rounding = Rounding.new()
  rounding.observe(size, cost: 0.0)
  rounding
}

test "the mean move and the smallest move get the chances that were asked for" {
  calibration = Calibration { samples: 3, hot_acceptance: 0.8, cold_acceptance: 0.01 }
  range = range_of([9.0, -2.0, 4.0], calibration) else panic("there are enough samples")
  expect ((-5.0 / range.hot).exp() - 0.8).abs() < 1e-12
  expect ((-2.0 / range.cold).exp() - 0.01).abs() < 1e-12
}

test "a lowered cold end gives its move the chance that was asked for" {
  var range = TemperatureRange { hot: 100.0, cold: 10.0 }
  Calibration { cold_acceptance: 0.01 }.lower_cold_end(
    edit range,
    -2.0,
    cost: 0.0,
    after_move_of(2.0),
  )
  expect range.hot == 100.0 and ((-2.0 / range.cold).exp() - 0.01).abs() < 1e-12
}

test "moves that change nothing, or only by rounding, aren't samples" {
  calibration = Calibration { samples: 2 }
  expect range_of([0.0, 1e-14, -1e-14, 3.0], calibration, cost: each(100.0, -100.0)) is none
  expect range_of([0.0, 1e-14, 3.0, 1.0], calibration, cost: 100.0)
    == range_of([3.0, 1.0], calibration)
}

test "rounding is measured once it's all that has been seen for as long as the patience" {
  calibration = Calibration { samples: 2, patience: 2 }
  expect range_of([1e-14, 0.0, 1e-14, -3e-14, 2e-14], calibration, cost: 100.0)
    == range_of([3e-14, 2e-14], calibration)
  expect range_of([1e-14, 1e-14, 3e-14, 0.0], calibration, cost: 100.0) is none
}

test "a sample or an improvement starts the wait again" {
  calibration = Calibration { samples: 2, patience: 2 }
  wanted = range_of([3.0, 1.0], calibration)
  expect range_of([1e-14, 3.0, 1e-14, 1e-14, 1.0], calibration, cost: 100.0) == wanted
  expect range_of([1e-14, -1e-14, 1e-14, 3.0, 1.0], calibration, cost: 100.0) == wanted
}

test "rounding is a change of up to 16 epsilons of the cost, and no more" {
  cost = each(1.0, -1.0, 2.0.powi(500), 2.0.powi(-500))
  limit = each(16.0, -16.0) * F64.epsilon() * cost
  just_over = limit * (1.0 + F64.epsilon())
  calibration = Calibration { samples: 1 }
  expect range_of([limit], calibration, cost) is none
  expect range_of([just_over], calibration, cost) is not none

  // The same goes for an improvement that's made while settling.
  hottest = TemperatureRange { hot: F64.max_value(), cold: F64.max_value() }
  var range = copy hottest
  calibration.lower_cold_end(edit range, -limit.abs(), cost, Rounding.new())
  expect range == hottest
  calibration.lower_cold_end(edit range, -just_over.abs(), cost, Rounding.new())
  expect range.cold < just_over.abs()
}

test "at a cost of 0, rounding is up to 16 epsilons of the largest move, whichever comes first" {
  largest = each(1.0, 2.0.powi(500), 2.0.powi(-500))
  limit = 16.0 * F64.epsilon() * largest
  just_over = limit * (1.0 + F64.epsilon())
  calibration = Calibration { samples: 2 }
  real = range_of([largest, largest], calibration) else panic("there are enough samples")
  expect range_of([limit, largest], calibration) == real
  expect range_of([largest, -limit], calibration) == real
  expect range_of(each([just_over, largest], [largest, just_over]), calibration) is some(wide)
    and wide.cold < just_over

  var range = copy real
  calibration.lower_cold_end(edit range, -limit, cost: 0.0, after_move_of(largest))
  expect range == real
  calibration.lower_cold_end(edit range, -just_over, cost: 0.0, after_move_of(largest))
  expect range.cold < just_over
}

test "moves of any finite size give a range" {
  sizes = [5e-324, 1e-300, 1.0, F64.max_value()]
  hot_acceptance = each(1e-300, 0.5, 1.0 - F64.epsilon() / 2.0)
  cold_acceptance = each(5e-324, hot_acceptance)
  calibration = Calibration { samples: 2, hot_acceptance, cold_acceptance }
  expect range_of([each(sizes), -each(sizes)], calibration) is not none
}
