// Runs whose every step is pinned by a digest. Earlier releases gave these numbers, so a new one
// means that users' answers have changed. Don't update them to make a test pass.
import anneal { Progress, Reheating, Run, Settings }
import random
import ../problems { Ring, restless, shallow_dip }

const without_rule_for_dips = Settings { reheating: Reheating { escalates: false } }

// Sums up the place and the temperature after each step that it has followed.
data Trail { digest: u64 = 0, hottest: F64 = 0.0 }

fn Trail.follow(edit self, edit run: Run<Ring>, steps: Int) {
  for _ in 0..steps {
    run.advance(1)
    temperature = run.progress().temperature
    @digest = @digest *% 31 +% u64(run.current()) +% temperature.bits()
    @hottest = max(@hottest, temperature)
  }
}

test "a run that stays in its dip, with the rule for dips off, takes its pinned steps" {
  set_time_limit(120s)
  var run = Run.new(shallow_dip(), 0, random.new(1), without_rule_for_dips), trail = Trail {}
  trail.follow(edit run, steps: 1_000_000)
  expect trail.digest == 2292301103172257269 and run.best_cost() == 2.0
}

test "a run that's reheated out of its dip takes its pinned steps" {
  var run = Run.new(shallow_dip(), 0, random.new(1), restless()), trail = Trail {}
  trail.follow(edit run, steps: 100_000)
  expect trail.digest == 7118705012023606106
  expect run.progress() is Progress { accepted: 21_297, reheats: 907, .. }
}

test "a refining run takes its pinned steps" {
  var run = Run.new(shallow_dip(), 0, random.new(1), restless()), trail = Trail {}
  run.refine()
  trail.follow(edit run, steps: 100_000)
  expect trail.digest == 8645347250054866607
}

// Moves that are only 1e12 times smaller than another aren't rounding, so they set the hot end.
test "runs from a cost of 0, with moves of 1 and of 1e12, take their pinned steps" {
  set_time_limit(120s)
  ring = Ring { costs: [0.0, 1.0, 1e12, 1.0] }
  var trail = Trail {}
  for seed in 1..=20 {
    var run = Run.new(ring, 0, random.new(seed), without_rule_for_dips)
    trail.follow(edit run, steps: 1_000_000)
  }

  expect trail.digest == 4889161113999429438 and trail.hottest == 1.0 / 2.0.ln()
}
