// When a run copies its state. Each of these takes a moment, but its state is so large that a copy
// at each step, reheat or call would move terabytes, and run out of time.
import anneal { Problem, Reheating, Run, Settings }
import random { Rng }
import ../problems { Ring, steady }

// The state is a row of switches, each of which costs 1 while it's on.
data Switches {}

Switches is Problem {
  State = List<Bool>
  Move = Int

  fn cost(self, row: List<Bool>) -> F64 { F64(row.count(is_on => is_on)) }
  fn propose(self, row: List<Bool>, edit rng: Rng) -> Int? { rng.below(row.size) }

  fn delta(self, row: List<Bool>, at: Int) -> F64 {
    if row[at] { -1.0 } else { 1.0 }
  }

  fn apply(self, edit row: List<Bool>, take at: Int) { row[at] = not row[at] }
}

// Here the large list is what the moves change, and the temperatures are calibrated, so the reheats
// go through the rule for dips. Every move goes up or down, and the run is only read at the end.
test "a calibrated run edits a large state in place, through its pauses and reheats" {
  settings = Settings { cooling_steps: 100, reheating: Reheating { patience: 1, stretch: 1 } }
  var run = Run.new(Switches {}, List.filled(10_000_000, false), random.new(1), settings)
  for _ in 0..100_000 { run.advance(1) }
  expect run.progress().accepted > 1000 and run.progress().reheats > 900
  expect run.best_cost() == 0.0
}

// A Ring whose state also carries something large.
data Laden { ring: Ring }
data Traveler { place: Int, luggage: List<u8> }

Laden is Problem {
  State = Traveler
  Move = Int

  fn cost(self, traveler: Traveler) -> F64 { @ring.cost(traveler.place) }

  fn propose(self, traveler: Traveler, edit rng: Rng) -> Int? {
    @ring.propose(traveler.place, edit rng)
  }

  fn delta(self, traveler: Traveler, next: Int) -> F64 { @ring.delta(traveler.place, next) }
  fn apply(self, edit traveler: Traveler, take next: Int) { traveler.place = next }
}

// Here the temperatures are given, and hot enough that each kind of move is made tens of thousands
// of times: up, down, level, and back to a tie with the answer. The run is read after every step.
test "a large state isn't copied by a move of any kind, a reheat or a look at the run" {
  settings = Settings {
    ..steady(2.0),
    cooling_steps: 3,
    reheating: Reheating { patience: 1, heat: 1.0, stretch: 1 },
  }

  problem = Laden { ring: Ring { costs: [0.0, 0.0, 1.0, 2.0, 1.0] } }
  start = Traveler { place: 0, luggage: List.filled(100_000_000, u8(1)) }
  var run = Run.new(problem, start, random.new(1), settings)
  for _ in 0..200_000 {
    run.advance(1)
    expect run.best().place == 0 and run.progress().running_cost == problem.cost(run.current())
  }

  expect run.progress().accepted > 100_000 and run.progress().reheats == 50_000
}

// It's told to refine before every step, and only the first of those may copy.
test "a refining run only copies a large state as it begins, and at a reheat" {
  settings = Settings {
    ..steady(2.0),
    cooling_steps: 40_000,
    reheating: Reheating { patience: 40_000, stretch: 1 },
  }

  problem = Laden { ring: Ring { costs: [0.0, 0.0, 1.0, 2.0, 1.0] } }
  start = Traveler { place: 0, luggage: List.filled(100_000_000, u8(1)) }
  var run = Run.new(problem, start, random.new(1), settings)
  for _ in 0..200_000 {
    run.refine()
    run.advance(1)
  }

  expect run.progress().accepted > 100_000 and run.progress().reheats == 2
}
