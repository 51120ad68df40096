# anneal
This package searches for a low-cost arrangement of anything that you can describe, such as a timetable, a route or the parts on a circuit board. It uses simulated annealing, which makes small random moves, and accepts the worse ones less and less often as its *temperature* falls. It works out the temperatures for you, and reheats when progress stalls. A run can pause after any step, and its answer is never worse than its start. It doesn't promise to find the optimum.

## A first run
Add the package with `stet add PATH/TO/anneal local/anneal`. This program shortens a van's round trip through the streets of a city:

```stet
import local/anneal { Problem, Run }
import random { Rng }

data City { stops: List<(Int, Int)> }

fn City.blocks(self, from: Int, to: Int) -> Int {
  (@stops[from].0 - @stops[to].0).abs() + (@stops[from].1 - @stops[to].1).abs()
}

City is Problem {
  State = List<Int>  // The order of the stops, which begins at the depot.
  Move = (Int, Int)  // The first and last positions of a stretch to drive in reverse.

  fn cost(self, route: List<Int>) -> F64 {
    var total = 0
    for at, stop in route { total += @blocks(stop, route[(at + 1) % route.size]) }
    F64(total)
  }

  fn propose(self, route: List<Int>, edit rng: Rng) -> (Int, Int)? {
    if route.size < 3 { return none }
    (one, other) = (1 + rng.below(route.size - 1), 1 + rng.below(route.size - 1))
    (min(one, other), max(one, other))
  }

  // Only the legs at the two ends of the stretch change.
  fn delta(self, route: List<Int>, ends: (Int, Int)) -> F64 {
    (first, last) = (route[ends.0], route[ends.1])
    (before, after) = (route[ends.0 - 1], route[(ends.1 + 1) % route.size])
    added = @blocks(before, last) + @blocks(first, after)
    removed = @blocks(before, first) + @blocks(last, after)
    F64(added - removed)
  }

  fn apply(self, edit route: List<Int>, take ends: (Int, Int)) {
    route[ends.0..ends.1 + 1].reverse()
  }
}

fn main() {
  city = City { stops: [(0, 0), (9, 7), (2, 1), (8, 0), (1, 8), (6, 3), (0, 4), (5, 9)] }
  var run = Run.new(city, [0, 1, 2, 3, 4, 5, 6, 7], random.new(42))
  run.advance(20_000)
  Console.print("The first route took {run.progress().start_cost} blocks.")
  Console.print("{run.best()} takes {run.best_cost()}.")
}
```

It prints:

```text
The first route took 92 blocks.
[0, 2, 3, 5, 1, 7, 4, 6] takes 42.
```

You describe your own problem with the same four functions.

| Function | What it does | When it's called |
|-|-|-|
| `cost` | Gives a state's full cost, which has to be finite. Lower is better. | For the start, for a step that looks like a new best, and when you resync, resume or change a run |
| `propose` | Picks a move with the run's `rng`, or returns none to pass. | Once for each step |
| `delta` | Says how much the move would add to the cost. Infinity forbids it. | For each move |
| `apply` | Makes the move. | For each move that's accepted |

The state is copied at each new best, so keep what no move changes, such as distances and weights, in the problem. Keep anything that depends on those out of the state too, since it isn't updated if you change the problem. For a rule that a state may break on the way, add a finite penalty to the cost.

A run first *calibrates*, by sampling moves to choose a hot end and a cold end for its temperature. It then cools from one to the other. When new bests stop coming, it has *stalled*, and is reheated. If it keeps stalling in the same place, the *rule for dips* reheats it hotter each time, up to a ceiling.

It adds up the deltas to get its *running cost*. When that falls below the best so far, it confirms the state with `cost`, and keeps it as its *answer* if it really is better. These are the calls that you can make on a run:

| Call | What it does |
|-|-|
| `Run.new(problem, start, rng)` | Starts a run. A fourth argument gives its `Settings`. |
| `advance(steps)` | Takes that many steps. To report progress or keep to a deadline, call it in a loop. |
| `best()`, `best_cost()` | Give the answer so far, and its full cost. |
| `current()`, `problem()` | Give the state that the search is in now, and the problem that it's using. |
| `progress()` | Gives `steps`, `accepted`, `last_best_step`, `start_cost`, `best_cost`, `running_cost`, `temperature`, `phase`, `reheats` and `is_refining`. |
| `checkpoint()` | Gives the run without its problem. `json.encode` or `bytes.encode` can write that, if they can write your state. |
| `Run.resume(problem, checkpoint)` | Carries on. It fails with `Mismatch` if the problem gives the saved answer or start another cost. |
| `resync()` | Corrects the running cost with the full cost, in case your deltas have drifted. |
| `refine()` | Goes back to the answer, and from then on improves it gently. |
| `change_problem(problem)` | Carries on with another problem of the same type. |

A run fails with a `Fault` at a full cost that isn't finite, at a delta that's NaN or takes the cost to minus infinity, or at its 2^56th step. That ends it, but `best()` still has its answer.

demo/main.stet improves a school's timetable, and saves and resumes the run on the way. bench/main.stet places the parts of a circuit, and took about 4 seconds on one core for 100 million steps with 1,024 parts.

## What's proved, and what's only tested
The proofs hold for any four functions that are deterministic and return, with an Int standing for a state or a move. They're about calls that return, and an old checkpoint needs one more assumption, which the last section gives. proved.stet and the claims in the code have the exact statements.

**These are proved:**
- **The answer is never worse than the start,** however wrong your deltas are, and whichever of the calls above you make. `best_cost()` and `start_cost` are real costs, by the run's latest problem, and only a change of problem can raise them. A state that only ties with the answer doesn't replace it.
- **Pausing changes nothing.** Advancing in pieces leaves the whole run exactly as one call of the same total length does, and resuming a run's checkpoint with its problem gives the same run.
- **A step only pays for its move.** It calls `propose` once, and `delta` and `apply` at most once. It calls `cost` at most once, and only if the running cost falls below the best. It always makes a move that's no worse, unless that's a fault, and only makes a worse one while it's cooling.
- **No better state is missed, if no delta overstates its move,** even by rounding. A run that has advanced with no fault and no change then answers with a state that's as good as any it has been in, even if it's refining.
- **Only the faults above end a run.** A move that would take the running cost to plus infinity just isn't made. After a fault, `advance`, `resync`, `refine` and `change_problem` fail and change nothing.
- **Temperatures stay in range.** They're never negative, infinite or NaN, and never hotter than those that you gave. No reheat is colder than the cold end.
- **A run cools down before it's reheated,** and only `refine` cuts a cooling short. If reheating is on, it's reheated exactly when it has stalled. Calibration can't turn down worse moves for good, unless improvements keep coming between them.
- **A trapped run gets hotter.** If the rule for dips applies, and a run stalls at exactly the cost and best cost of its last stall, it's reheated at least ten times hotter, or else at least to its ceiling.
- **Refining goes back to the answer,** at its real cost, both when you first call `refine` and at every reheat. `refine` calls none of your functions.
- **A change of problem keeps the run's place,** and answers with the cheapest of the old answer, the current state and the start. It only calls the new `cost`, at most three times, and a change that's refused leaves the run as it was.

**These are checked as the program runs.** A setting that's out of range panics. Calibration's counts, sizes and temperatures are checked to be in range, and so is the factor that a cooling multiplies by, which the proofs about temperatures rely on. It's proved that `advance` can't panic anywhere else in the package. A checkpoint with an impossible temperature, factor or count isn't read.

**These are only tested:**
- Worse moves are accepted with the right chance, and the calibrated temperatures, the schedules and each reheat's heat and length are as described below. Runs agree with a plain annealer at every step (tests/model.tests).
- Rounding is told from real moves, and a run outgrows temperatures that came from it (tests/rounding.tests).
- A trapped run of a small problem gets out, even if its problem keeps changing a little (tests/trapped.tests). The ceiling's value, the margins for a dip, and that the rule is given the run's real costs are only tested too.
- A refining run stays at the cold end for its first cooling, picks the right heat at each stall, and goes back without using a random number (tests/refining.tests, tests/model.tests).
- Ordinary steps don't copy the state (tests/copying.tests), and a long `advance` makes no calls beyond those of its steps.
- A checkpoint that's written as JSON or bytes reads back the same (tests/checkpoint.tests).

# The fine print

## Temperatures and settings
A move that's no worse is always accepted, and a worse one with a chance of e^(-delta / temperature). A run has three phases, and the steps of each count toward `advance`.
1. **Calibrating.** It takes only moves that are no worse, until it has measured enough that change the cost. Their mean size sets the hot end, and their smallest the cold end.
2. **Cooling.** The temperature falls from hot to cold.
3. **Settling.** The temperature is 0. If that finds improvements too small for a calibrated cold end, later coolings go colder. Once new bests stop coming, the run has stalled. It's reheated where it stands, and cools again for longer.

| Setting | Default | Meaning |
|-|-|-|
| `temperatures` | `:calibrated(Calibration {})` | Or `:given(TemperatureRange { hot, cold })`, which skips calibration |
| `schedule` | `:geometric` | Or `:linear` |
| `cooling_steps` | 10,000 | The length of the first cooling |
| `reheating` | `Reheating {}` | Or `none` |
| `Calibration.samples` | 200 | How many moves to measure |
| `Calibration.hot_acceptance` | 0.5 | The first chance of accepting a worse move of the mean size |
| `Calibration.cold_acceptance` | 1e-9 | The last chance of accepting one of the smallest size. It can't be above `hot_acceptance` |
| `Calibration.patience` | 1,000 | How many worse moves in a row to ignore as rounding, before such moves are measured too |
| `Reheating.patience` | 1,000 | How many settling steps in a row with no new best are a stall |
| `Reheating.heat` | 0.5 | The usual temperature after a reheat, as a fraction of the hot end |
| `Reheating.stretch` | 2 | How many times longer each cooling is than the last |
| `Reheating.escalates` | `true` | Whether the rule for dips is on |

The defaults suit a run of unknown length. If you know your budget, and the run won't be told to refine, spend most of it on one cooling, as in `Settings { cooling_steps: 9_000_000 }` for ten million steps.

- **A linear schedule can lose to taking no worse move.** From the nearest-neighbor trip of 300 points, ten million steps averaged 15.47 with it, 14.05 with no worse move, and 13.55 with the defaults.
- **Any new best puts off a reheat,** however small it is, so a run that can polish forever is never reheated.

## Speed and drift
- **A large problem from a poor start is slow,** since each new best is confirmed and copied. A million steps of the benchmark took 0.06 seconds with 1,024 parts, and 17 with 40,000.
- **A run holds three states,** and so does its checkpoint. They're the current one, the answer and the start.
- **Drift isn't corrected for you,** on a timer or at a reheat, unless the run is refining. A running cost that has drifted upward can hide a new best, and even exact deltas drift if their sums round. So keep the whole cost under about 1e12 times the smallest change that matters. If you can't, or if your deltas are only estimates, call `resync` now and then. It keeps the current state as the answer if that turns out to be better.
- **A false alarm calls the full cost function.** That's a step that looks like a new best and isn't one. Rounding alone can raise one each time that a run returns to its best, which is rare on a large problem, but was 5% of the steps on one with two states. Exact deltas raise none if your costs are whole numbers below 2^53.

## Rounding
A change is taken to be rounding if it's no more than about 4e-15 of the cost, or of the largest change that the run has been offered. The second test lets your cost start at 0, or pass near it.

If calibration meets only rounding, it ends up measuring that, and the temperatures are tiny. Whenever such a run has met a real move that's too large for its hot end, the next reheat raises the hot end to give that move the `hot_acceptance`, and starts there. That doesn't depend on `escalates`.

- **A real change can be taken for rounding,** and no setting alters that. Such changes aren't annealed if there are larger ones too. So leave a huge fixed amount out of your cost, and forbid a move with infinity, and not with a penalty such as 1e18. If you need changes that far apart, give the temperatures.
- **Rounding can be taken for a real change.** That can happen near a cost of 0, if your deltas are worked out from numbers that are more than about 16 times your largest change. The cold end is then far too cold, so a refining run is slow to warm up. Work out each delta from just the terms that the move changes, or give the temperatures.
- **A cold end is never raised,** even if a later move shows that it came from rounding.

## The rule for dips
Calibration only sees the moves near the start, which may be far smaller than the hills around it. So a run that stalls about where it last stalled is reheated ten times hotter than it last was. "About where" means that the two stalls' costs differ by no more than the hot end, and that the best cost has fallen by no more than a thousandth of it. After any other stall, the reheat is the usual one.

The rule stops at a ceiling of 100 times the largest change in cost that the run has been offered, or at the largest float. It never makes a reheat cooler than the usual one, and every cooling still falls to the cold end. It doesn't apply if you gave the temperatures, or if the run is refining. `Reheating { escalates: false }` turns it off.

- **It can't free every run.** It never makes a forbidden move, and is unlikely to cross a hill that's hundreds of moves wide. It doesn't notice a run that wanders among dips of different costs, or one whose running cost drifts by more than the hot end between stalls. Give the temperatures for those.
- **A short run may end first,** since each tenfold rise takes a whole cooling. Give the temperatures, or if the problem is small, a `stretch` of 1.
- **A large problem can stay trapped,** since the margins come from the size of one move, and two stalls in the same dip often differ by more. In ten million steps, 19 of 20 runs left their first dip with 100 numbers to tune, and only 5 did with 1,000. With a `stretch` of 1, none did. Give the temperatures, with a hot end about as high as the hills. With `:given(TemperatureRange { hot: 10.0, cold: 0.01 })`, all 20 got out.
- **It can waste heat.** A run at its optimum looks trapped too, and so does one whose gains are tiny beside its penalties. Part of each cooling is then hotter than it needs to be, and with a linear schedule that's most of it. A hot run also climbs penalties that it used to avoid, so a huge one can make its running cost drift.

## Refining a good state
An ordinary run melts its start, and never goes back to it. If you already have a good state, such as last term's timetable, call `refine()` before the first step. You can also call it at any pause. The run then refines for good, even through checkpoints, and to tell it again changes nothing.

It goes back to its answer at once, and is held at the cold end for `cooling_steps`, which isn't a reheat. If it's calibrating, it finishes that before the cooling. It then stalls and stretches its coolings as usual, but each reheat goes back to the answer. If the last cooling began at T, the first row that fits sets the next one's heat:

| At the stall | So that cooling | The next begins at |
|-|-|-|
| The running cost is more than T above the answer's | Was too hot | T / 4 |
| The answer's cost has fallen by more than T since the cooling began | Helped | 1.5 T |
| Otherwise | Got nowhere | 10 T |

That stays between the cold end and the hot end, except that a calibrated run that `escalates` may go up to the ceiling. A hot end that came from rounding is still raised, and that reheat starts there. With no reheating, the run has its one cooling and then settles.

Refining helps most when the start is good, and the run is too short to rebuild it from scratch. These are the mean costs of 20 seeds, with the default settings:

| Problem | Steps | Start | Ordinary | Refining |
|-|-|-|-|-|
| Round trip of 1,000 points, from the nearest-neighbor trip | 3 million | 28.96 | 28.91 | 25.15 |
| The same with 300 points | 10 million | 16.32 | 13.48 | 13.46 |
| Circuit of 1,024 parts, with 20 pairs out of place | 10 million | 4,884 | 4,652 | 2,353 |
| That circuit from a random start | 10 million | 42,180 | 4,609 | 6,290 |

- **A random or poor start freezes into the nearest dip,** and keeps going back there. Run in the ordinary way first.
- **A better state that's far from the answer is hard to find.** It has to be reached between one reheat and the next, and each tenfold rise from the cold end takes a whole cooling.
- **Going back drops the current state unseen,** even if upward drift hides that it's better than the answer. If your deltas drift, call `resync` before `refine`, and now and then after it.
- **A long first cooling is wasted at the cold end,** so keep the default `cooling_steps`, whatever your budget. With 9 million of its 10 million steps in that cooling, the trip of 300 points averaged 13.91, against 13.46. To refine after one long ordinary cooling, start a new run from its answer.
- **A huge state with very short coolings is slow,** since each reheat copies the answer.

## Changing the problem
If a weight or a distance turns out to be wrong, call `change_problem` at any pause, as often as you like. The run keeps its current state, settings, temperatures, place in the cooling or calibration, counts and random state. A refining run goes on refining, and counts that cooling's gain from just after the change.

The start, the answer and the current state are costed anew, so the answer's cost may rise. The cheapest of the three is then the answer. The old answer wins a tie, and then the current state does. If one of those costs isn't finite, the change is refused with `Refusal.not_finite`, which isn't a fault, and the run keeps its old problem.

Each change moves the running cost and the answer's cost, and the larger of those two amounts is its *shift*. After any shift, the rule for dips judges the next stall by its cost alone, with a margin that's wider by the sum of the shifts since the last stall.

- **The states aren't touched,** so they have to suit the new problem. In the first example, the stops can move, but there have to be as many. A total that you kept in the state would go stale, and make your deltas wrong.
- **The temperatures aren't calibrated again,** so costs on a very different scale need a new run.
- **Earlier answers aren't kept,** so changing back doesn't bring one back.
- **The rule for dips errs toward heat.** A run that's changed in every cooling may be reheated up to its ceiling though it isn't trapped. A round trip of 300 points whose cost was changed by 1% every 50,000 steps averaged 13.63, against 13.55 if it was left alone.
- **A dip can be missed,** if a change moves neither the current state's cost nor the answer's, or moves the dip's bottom by more than the margin. The next reheat is then the usual one. If that keeps happening, give the temperatures.
- **Very frequent changes can put off every reheat,** since one that replaces the answer counts as a new best.

## Checkpoints
To change a saved run, resume it with the problem that it had, and then call `change_problem`. Later checkpoints resume with the new one.

- **A checkpoint is trusted.** It has no checksum, and doesn't say which problem it's for, so keep it where it can't be damaged. `resume` confirms only the costs of the saved answer and the saved start, with one call of `cost` for each.
- **Another problem goes unnoticed if it gives those two states the same costs.** It's proved that the start's cost is still real, and that the answer is no worse. But the run keeps its old running cost, which can hide a new best until you call `resync`.

## Earlier releases
Checkpoints from every earlier release still resume, which is tested with the files in tests/checkpoints. A run that's never changed takes the steps that it did in earlier releases, unless it's offered a change that's rounding beside another. That's only tested, by tests/pinned.tests. If your program records its saved types, and one of them holds a checkpoint, run `stet accept` after you upgrade, before its next release.

**Some releases didn't save the start.** If such a run had already beaten its start, a change is refused with `Refusal.start_unknown` until you hand that back:

```stet
var run = Run.resume(old_city, checkpoint)
run.restore_start(first_route)
run.change_problem(new_city)
```

`restore_start` calls `cost` once, and fails with `Mismatch` unless that gives the run's `start_cost`. It leaves a run alone that has its start, or has ended. Without a saved start, `resume` can only confirm the answer. So for such a checkpoint, the proofs assume that you give the problem that its run had, and the real start. A wrong one can get through, and `start_cost` may then be wrong, and the answer worse than your start.

- **A checkpoint from before the rule for dips** resumes with that rule on, and can't turn it off. Its second reheat from then is the first that can be hotter.
- **A checkpoint from before refining** resumes as a run that isn't refining, and can be told to.
- **An old hot end that came from rounding is raised** as any other is, but its cold end isn't. So if an earlier release saved a refining run that hasn't warmed up, start a new one from its answer.
- **A release from before shifts refuses today's checkpoints as bytes.** It reads them as JSON, but forgets what it has no place for: a change's shift, and in older releases the start, or that a run was refining.
