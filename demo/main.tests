import system { FakeLog, FakeStdout }

test "a swap's delta is the change in the full cost" (seed: u8) {
  school = School { clash_cost: 10, repeat_cost: 1 }
  var timetable = first_draft(), rng = random.new(seed)
  for _ in 0..50 {
    swap = school.propose(timetable, edit rng) else panic("there's always a swap")
    predicted = school.cost(timetable) + school.delta(timetable, swap)
    school.apply(edit timetable, swap)
    expect school.cost(timetable) == predicted
  }
}

test "the demo finds a timetable with no clash and no repeat" {
  var stdout = FakeStdout.new()
  code = with Console = edit stdout, Log = FakeLog.new() { main() }
  expect code == 0 and stdout.out.utf8_lossy().contains(": best 0,")
}
