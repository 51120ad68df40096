fn temperatures(take cooling: Cooling, steps: Int) -> List<F64> {
  var seen = List<F64>()
  for _ in 0..steps {
    seen.push(cooling.temperature)
    cooling.tick()
  }

  seen
}

test "geometric cooling loses the same fraction at each step" {
  seen = temperatures(Cooling.new(:geometric, TemperatureRange { hot: 16.0, cold: 1.0 }, 4), 6)
  for at, wanted in [16.0, 8.0, 4.0, 2.0, 0.0, 0.0] { expect (seen[at] - wanted).abs() < 1e-12 }
}

test "linear cooling loses the same amount at each step" {
  seen = temperatures(Cooling.new(:linear, TemperatureRange { hot: 9.0, cold: 1.0 }, 4), 6)
  expect seen == [9.0, 7.0, 5.0, 3.0, 0.0, 0.0]
}

test "cooling never warms up or leaves its range, even at the ends of the floats" {
  hot = each(1e-300, 1.0, F64.max_value())
  range = TemperatureRange { hot, cold: each(5e-324, hot / 3.0, hot) }
  length = each(1, 2, 3, 1000)
  seen = temperatures(Cooling.new(each(Schedule.all), range, length), length + 1)
  expect seen[0] == hot and seen[length] == 0.0
  expect seen.reversed().is_sorted()
  expect seen[..length].all(temperature => temperature >= range.cold)
}

test "a very long linear cooling from the hottest temperature stays finite" {
  range = TemperatureRange { hot: F64.max_value(), cold: 3.0 * 2.0.powi(970) }
  expect temperatures(Cooling.new(:linear, range, Int.max_value()), 2)[1] <= range.hot
}
