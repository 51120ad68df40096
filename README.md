# anneal
Simulated annealing over any state and moves. You describe the problem, and it calibrates the temperature, cools, and reheats when progress stalls. A run can pause after any step, and its answer is never worse than its start. It doesn't promise to find the optimum.

Add it with `stet add PATH/TO/anneal local/anneal`. This program splits some weights into two even piles:

```stet
import local/anneal { Problem, Run }
import random { Rng }

data Weights { grams: List<F64> }
data Piles { sides: List<F64>, gap: F64 }  // Each weight's side is 1 or -1.

Weights is Problem {
  State = Piles
  Move = Int  // The weight that changes sides.

  fn cost(self, piles: Piles) -> F64 {
    var gap = 0.0
    for at, side in piles.sides { gap += side * @grams[at] }
    gap.abs()
  }

  fn propose(self, _piles: Piles, edit rng: Rng) -> Int? { rng.below(@grams.size) }

  fn delta(self, piles: Piles, at: Int) -> F64 {
    (piles.gap - 2.0 * piles.sides[at] * @grams[at]).abs() - piles.gap.abs()
  }

  fn apply(self, edit piles: Piles, take at: Int) {
    piles.gap -= 2.0 * piles.sides[at] * @grams[at]
    piles.sides[at] = -piles.sides[at]
  }
}

fn main() {
  weights = Weights { grams: [31.0, 47.0, 12.0, 88.0, 64.0, 23.0, 59.0, 70.0] }
  start = Piles { sides: List.filled(weights.grams.size, 1.0), gap: weights.grams.sum() }
  var run = Run.new(weights, start, random.new(42))
  run.advance(20_000)
  Console.print("{run.best().sides} differ by {run.best_cost()}")
}
```

demo/main.stet improves a school's timetable, and saves and resumes the run on the way.

## Your problem
| Function | What it does | When it's called |
|-|-|-|
| `cost` | Gives a state's full cost, which has to be finite. Lower is better. | For the start, for a step that looks like a new best, and by `resync`, `resume`, `change_problem` and `restore_start` |
| `propose` | Picks a move with the run's `rng`, or returns none to pass. | Once for each step |
| `delta` | Says how much the move would add to the cost. Infinity forbids it. | For each move |
| `apply` | Makes the move. | For each move that's accepted |

The state is copied at each new best, and whenever a refining run goes back to its answer, so keep what never changes in the problem. A run and its checkpoints hold three states: the current one, the answer and the start. For a rule that a state may break on the way, use a finite penalty, and keep the whole cost under about 1e12 times the smallest change that matters. Pauses are exact as long as these functions are deterministic.

## A run
| Call | What it does |
|-|-|
| `Run.new(problem, start, rng)` | Starts a run. A fourth argument gives its `Settings`. |
| `advance(steps)` | Takes that many steps. To report progress or keep to a deadline, call it in a loop. |
| `best()`, `best_cost()` | The answer so far, and its full cost. |
| `current()`, `problem()` | Where the search is now, and the problem that it's using. |
| `progress()` | `steps`, `accepted`, `last_best_step`, `start_cost`, `best_cost`, `running_cost`, `temperature`, `phase`, `reheats` and `is_refining`. |
| `refine()` | Goes back to the answer, and from then on improves it without melting it, as below. |
| `change_problem(problem)` | Carries on with another problem of the same type, as below. |
| `restore_start(start)` | Gives an earlier release's run its start back, so that it can be changed. |
| `resync()` | Corrects the running cost with the full cost. Deltas that drift upward can hide a new best, so call it now and then if yours are only estimates, or if your costs span more than about 12 digits, which makes their sum drift. |
| `checkpoint()` | The run without its problem, which `json.encode` or `bytes.encode` can write if they can write your state. |
| `Run.resume(problem, checkpoint)` | Carries on. It fails with `Mismatch` if the problem gives the saved answer or the saved start another cost. |

A run fails with a `Fault` at a full cost that isn't finite, a delta that's NaN or takes the cost to minus infinity, or its 2^56th step. That ends it, but `best()` still has its answer.

## Temperatures
A move that's no worse is always accepted, and a worse one with a chance of e^(-delta / temperature). A run has three phases, and the steps of each count toward `advance`.
1. **Calibrating.** It takes only moves that are no worse, until it has measured enough that change the cost. Their mean size sets the hot end, and their smallest the cold end.
2. **Cooling.** The temperature falls from hot to cold.
3. **Settling.** The temperature is 0. If that finds improvements too small for a calibrated cold end, later coolings go colder. Once new bests stop coming, the run is reheated where it stands, and cools again for longer.

If calibration meets only moves that look like rounding, it ends up measuring those, and the temperatures are tiny. Whenever such a run has met a real move that's too large for its hot end, the next reheat raises the hot end to give that move the `hot_acceptance`, and starts there. The cold end stays. That doesn't depend on `escalates`, and applies to checkpoints from earlier releases too.

**A change is taken to be rounding if it's no more than about 4e-15 of the cost, or of the largest change that the run has been offered.** The second test lets your cost start at 0, or pass near it. A sample that it shows to be rounding counts toward the end of calibration, but sets neither end of the range. If every sample turns out to have been rounding, the hot end is raised as above. Limits says what the rule gets wrong.

| Setting | Default | Meaning |
|-|-|-|
| `temperatures` | `:calibrated(Calibration {})` | Or `:given(TemperatureRange { hot, cold })`, which skips calibration |
| `schedule` | `:geometric` | Or `:linear` |
| `cooling_steps` | 10,000 | The length of the first cooling |
| `reheating` | `Reheating {}` | Or `none` |
| `Calibration.samples` | 200 | How many moves to measure |
| `Calibration.hot_acceptance` | 0.5 | The first chance of accepting a worse move of the mean size |
| `Calibration.cold_acceptance` | 1e-9 | The last chance of accepting one of the smallest size. It can't be above `hot_acceptance` |
| `Calibration.patience` | 1,000 | How many worse moves in a row to ignore as rounding, before such moves are measured too |
| `Reheating.patience` | 1,000 | How many settling steps in a row with no new best are a stall |
| `Reheating.heat` | 0.5 | The usual temperature after a reheat, as a fraction of the calibrated or given hot end |
| `Reheating.stretch` | 2 | How many times longer each cooling is than the last |
| `Reheating.escalates` | `true` | Whether a trapped run is reheated hotter, as below |

The defaults suit a run of unknown length. If you know your budget, and **the run won't be told to refine,** spend most of it on one cooling, as in `Settings { cooling_steps: 9_000_000 }` for ten million steps. For a run that refines, keep the default `cooling_steps`, whatever your budget.

bench/main.stet places the parts of a circuit. With 1,024 parts, 100 million steps took about 4 seconds on one core.

## Getting out of a dip
Calibration only sees the moves near the start, which may be far smaller than the hills around it. So **a run that stalls about where it last stalled is reheated ten times hotter than it last was.** "About where" is measured by the calibrated hot end. The two stalls' costs differ by no more than that, and the best cost has fallen by no more than a thousandth of it, which counts as polishing. A change of problem loosens both tests, as its section says.

- **How hot it gets.** The rule stops at 100 times the largest change in cost that the run has been offered, where 99% of such moves are accepted, or at the largest float. The run is reheated to that for as long as it keeps coming back. No reheat is cooler than the usual one.
- **When it comes back down.** Every cooling still falls to the cold end. Once a stall is at another cost, better or worse, or the answer has really improved, the next reheat is the usual one.
- **What it can't free.** It never makes a forbidden move, and is unlikely to cross a hill that's hundreds of moves wide. It doesn't notice a run that wanders among dips of different costs, or one whose running cost drifts by more than the hot end between stalls. And each tenfold rise takes a whole cooling, so a short run may end first. Give the temperatures for those, or for the last, if the problem is small, a `stretch` of 1.
- **A large problem can stay trapped.** The margins come from the size of one move, and don't grow with the problem. With many numbers to tune, two stalls in the same dip often differ by more than that, so the run is seldom reheated hotter. In ten million steps, 19 of 20 runs left their first dip with 100 numbers, and only 5 did with 1,000. A `stretch` of 1 makes it worse, and then none did. **Give the temperatures,** with a hot end about as high as the hills. With `:given(TemperatureRange { hot: 10.0, cold: 0.01 })`, all 20 got out.
- **What it costs.** A run at its optimum looks trapped too, and so does one whose gains are tiny beside its penalties. Part of each cooling then goes on heat that it doesn't need, and with a linear schedule that's most of it. A hot run also climbs penalties that it used to avoid, so a huge one can make its running cost drift (see Limits). The answer so far is never lost. `Reheating { escalates: false }` turns the rule off.
- **Where it applies.** Only to calibrated temperatures, since those that you give are never exceeded. A refining run has its own rule, and only shares the ceiling. A checkpoint from an earlier release resumes with the rule on, and its second reheat from then is the first that can be hotter.

## Refining a good state
An ordinary run melts its start, and never goes back to it. If you already have a good state, such as last term's timetable or another tool's placement, tell the run to refine it. With the weights above:

```stet
good = Piles { sides: [1.0, 1.0, 1.0, 1.0, -1.0, 1.0, -1.0, -1.0], gap: 8.0 }
var run = Run.new(weights, good, random.new(42))
run.refine()
run.advance(100_000)
```

You can also call `refine` at any pause, to spend the rest of a run on its answer so far. The run then refines for good, even through checkpoints, and to tell it again changes nothing. After a fault, it fails as `advance` does.

It goes back to its answer at once, drops its cooling or settling, and is held at the cold end for `cooling_steps`. That isn't a reheat. If it's calibrating, it finishes that first. It then stalls and stretches its coolings as usual, but **each reheat goes back to the answer.** If the last cooling began at T, the first row that fits takes the place of `heat` and the rule for dips:

| At the stall | So that cooling | The next begins at |
|-|-|-|
| The running cost is more than T above the answer's | Was too hot | T / 4 |
| The answer's cost has fallen by more than T since the cooling began | Helped | 1.5 T |
| Otherwise | Got nowhere | 10 T |

No reheat is colder than the cold end, or hotter than the hot end, except that a calibrated run that `escalates` may go up to that rule's ceiling. A hot end that came from rounding is still raised, and that reheat starts there. With no reheating, the run has its one cooling and then settles. Going back copies the answer once. It calls none of your functions, uses no random number, and isn't an accepted move or a new best.

These are the mean costs of 20 seeds, with the default settings:

| Problem | Steps | Start | Ordinary | Refining |
|-|-|-|-|-|
| Round trip of 1,000 points, from the nearest-neighbor trip | 3 million | 28.96 | 28.91 | 25.15 |
| The same with 300 points | 10 million | 16.32 | 13.48 | 13.46 |
| Circuit of 1,024 parts, with 20 pairs out of place | 10 million | 4,884 | 4,652 | 2,353 |
| That circuit from a random start | 10 million | 42,180 | 4,609 | 6,290 |

So it helps most when the start is good, and the run is too short to rebuild it from scratch. It's bad at these:
- **A random or poor start.** It freezes into the nearest dip, and keeps going back there. Run in the ordinary way first, and refine at a pause if you like.
- **A better state that's far from the answer.** It has to be reached between one reheat and the next, and each tenfold rise from the cold end takes a whole cooling.
- **Deltas that drift upward.** Going back drops the current state unseen, even if it's really better than the answer. Call `resync` before `refine`, and now and then after it.
- **A long first cooling.** It's held at the cold end for all of `cooling_steps`, and the run needs several reheats to find its heat, so keep the default. With 9 million of its 10 million steps in that cooling, the trip of 300 points averaged 13.91, against 13.46. To refine after one long ordinary cooling, start a new run from its answer.
- **A huge state with very short coolings,** since each reheat copies it.

A checkpoint from before runs could refine resumes as a run that isn't refining, and can be told to. An earlier release refuses any of this one's checkpoints as bytes. It reads them as JSON, but forgets what it has no place for: a change's shift (below), and in older releases the start, or that a run was refining.

## Changing the problem
If a weight turns out to be wrong, hand the run a changed problem at any pause, as often as you like. With the school in demo/main.stet:

```stet
var run = Run.new(School { clash_cost: 10, repeat_cost: 1 }, first_draft(), random.new(1))
run.advance(5000)
run.change_problem(School { clash_cost: 50, repeat_cost: 1 })
run.advance(5000)
```

From then on the run uses the new problem, and every cost that it reports is by that problem, including `start_cost`.
- **The current state stays,** and its new full cost becomes the running cost.
- **The answer is costed anew, so its cost may rise.** The current state or the start replaces it if that's now cheaper, so it's still never worse than the start. Earlier answers aren't kept, so changing back doesn't bring one back.
- **The run keeps its place:** its settings, temperatures, cooling or calibration, counts and random state. A refining run goes on refining, and counts that cooling's gain from just after the change.
- **It isn't a step.** It calls the new full cost function three times, for those three states, and none of your other functions.
- **If one of those costs isn't finite, it's refused** with `Refusal.not_finite`. That isn't a fault, and the run is as it was, with its old problem. After a fault, it fails as `advance` does, and changes nothing.

**The temperatures aren't calibrated again, so costs on a very different scale need a new run.** The states aren't touched either, so keep what depends on the weights out of them. The `gap` in the first example would go stale if the grams changed, and make its deltas wrong.

The rule for dips carries on across a change. Each change moves the running cost and the answer's cost, and the larger of those two amounts is its *shift*. **After any shift, the next stall is judged by its cost alone, and its margin is wider by the sum of the shifts since the last stall.** A better answer doesn't count then, since it may only be the same dip's new bottom. This has limits:
- **It errs toward heat.** A run that's changed in every cooling may be reheated up to its ceiling though it isn't trapped. A round trip of 300 points whose cost was changed by 1% every 50,000 steps averaged 13.63, against 13.55 if it was left alone.
- **It only sees those two states.** If a change moves neither, or moves the dip's bottom by more than that margin, the dip can be missed, and the next reheat is the usual one. If that keeps happening, give the temperatures.
- **The run still has to stall.** A change that replaces the answer is a new best, so very frequent changes can put off every reheat.

To change a saved run, resume it with its old problem first. Later checkpoints resume with the new one. **Earlier releases didn't save the start,** so if such a run had already beaten its start, a change is refused with `Refusal.start_unknown` until you hand that back:

```stet
var run = Run.resume(old_school, checkpoint)
run.restore_start(first_draft())
run.change_problem(new_school)
```

`restore_start` fails with `Mismatch` unless the run's problem gives that state the run's `start_cost`, which is all that it can check. It leaves a run alone that has its start, or has ended.

## Limits
- **Drift isn't corrected for you,** on a timer or at a reheat, unless the run is refining. The running cost is a sum of deltas, and once it has drifted upward it can hide a new best. Even exact deltas drift if your costs span more than about 12 digits. Call `resync` now and then if yours do, or if your deltas are only estimates.
- **A false alarm calls the full cost function.** That's a step that looks like a new best and isn't one. Rounding alone can raise one each time that a run returns to its best, which is rare on a large problem, but was 5% of the steps on one with two states. Exact deltas raise none if your costs are whole numbers below 2^53.
- **A real change can be taken for rounding,** if it's up to about 4e-15 of the cost or of the largest change so far, and no setting alters that. Such changes aren't annealed if there are larger ones too. So leave a huge fixed amount out of your cost, and forbid a move with infinity, and not with a penalty such as 1e18. If you need changes that far apart, give the temperatures.
- **Rounding can be taken for a real change** if it's larger than that. It can be, near a cost of 0, if your deltas are worked out from numbers that are more than about 16 times your largest change. The cold end is then far too cold, so a refining run is slow to warm up. Work out each delta from just the terms that the move changes, or give the temperatures.
- **A cold end is never raised,** even if a later move shows that it came from rounding. So if an earlier release saved a refining run that hasn't warmed up, start a new one from its answer.
- **A checkpoint is trusted.** It has no checksum, and doesn't say which problem it's for, so keep it where it can't be damaged. `resume` confirms only the costs of the saved answer and the saved start, with one call of the full cost function for each. So resume with the problem that the run had, and then call `change_problem`.
- **Another problem goes unnoticed if it gives those two states the same costs.** The answer is still no worse than the start, but the run keeps its old running cost, which can hide a new best until you call `resync`. If a checkpoint is from a release that didn't save the start, only its answer is confirmed. With another problem, its `start_cost` may then be wrong, and its answer worse than your start.

## What's proved
These are proved for a problem whose four functions can be any that are deterministic and return, with an Int standing for a state or a move (proved.stet). They're about calls that return. It's also proved that `advance` doesn't panic, except perhaps at the checks that are listed in the next section.

For a checkpoint that has no start, they assume that you resume it with the problem that its run had, and give `restore_start` the real start. Each of those calls can only check one cost, so a wrong problem or start can get through, and the answer may then be worse than your start.

**The answer**
- After any advances, resyncs, calls of `refine`, faults and resumed checkpoints, the answer's full cost is no more than the start's, however wrong the deltas are. With changes among them, that holds by the latest problem that the run took, and `start_cost` is by that problem too.
- If a checkpoint has its start, a run that resumes from it reports that start's real cost, and its answer is no worse, whatever problem you resume it with.
- `best_cost()` is the full cost of `best()` by the run's problem, and no call but `change_problem` raises it. A state that only ties with the answer doesn't replace it.
- If a step's move puts the running cost below the best, the new state is confirmed, and is kept if it's better. `resync` does the same for the current state.
- If each delta either forbids its move or is no more than the true change, even after rounding, a run that has advanced with no fault and no change answers with a state that's as good as any it has been in, whether or not it's refining. With other deltas it can miss one, and that includes exact ones whose sum with the cost rounds upward.

**A step**
- It calls `propose` once, `delta` once if there's a move, and `apply` at most once. It calls the full cost function at most once, and only if its delta puts the running cost below the best.
- The running cost begins as the start's full cost, and a move adds its delta to it, unless the step then goes back to the answer. While those sums match the full costs exactly, a step calls the full cost function only for a real new best.
- It makes the proposed move or stays put, and only a refining run's reheat then takes it anywhere else. It always makes a move whose delta is 0 or less, unless that's a fault, and never makes a worse one while calibrating or settling.
- It ends the run exactly when a full cost isn't finite, a delta takes the running cost to NaN or minus infinity, or it's the 2^56th. A move that takes it to plus infinity isn't made. After a fault, `advance`, `resync`, `refine` and `change_problem` fail and change nothing.

**Pauses**
- Advancing in any pieces leaves the whole run, including its random state, exactly as one call of the same total length does.
- `Run.resume(problem, run.checkpoint())` gives the same run. Writing a checkpoint as JSON or bytes and reading it back is only tested.

**Refining**
- A run is refining exactly when it has been told to, with no fault before that. To tell it again changes nothing.
- `refine` makes the answer the current state, with its cost as the running cost, and calls none of your functions. It keeps the answer, the settings, the temperature range, the counts, the start cost and the random state. Unless the run is calibrating, it begins a cooling of `cooling_steps` at the cold end.
- Every reheat of a refining run starts from its answer, with the running cost at the answer's cost, however wrong the deltas are.
- What's proved of the answer, steps, pauses and temperatures holds for a refining run too, except where it says otherwise.

**A change**
- It's taken exactly when the run has no fault, has its start, and the new costs of the start, the answer and the current state are finite. Otherwise the run is left as it was. It doesn't panic, unless your function does.
- The run then has the new problem, the running cost is the current state's new cost, and the answer is the cheapest of those three states. The old answer wins a tie, and then the current state does.
- It keeps the current state, the start, the settings, the temperatures, the place in the cooling or calibration, the counts of steps, moves and reheats, and the random state. A refining run still is one, and its gain counts from the answer's cost after the change.
- It calls the new full cost function at most three times, and none of your other functions.
- What's proved of steps and pauses holds from any run, so it holds after a change too.

**Temperatures**
- The temperature is never negative, infinite or NaN, and is 0 while calibrating or settling. A cooling never goes above its hot end, and a geometric one never warms up.
- A run keeps its settings, and is never hotter than the temperatures that you gave. No reheat is colder than the cold end.
- If the rule for dips is on, a run that isn't refining and that stalls at exactly the cost and best cost of its last stall is reheated at least ten times hotter than it last was, or else at least to its ceiling. That holds even if the problem was changed between the two stalls. The ceiling's value, the margins for "about where" and that the rule is given the run's real costs are only tested.
- Calibration can't turn down worse moves for good. Each one counts toward its end, and only an improvement can set that count back.
- Only `refine` cuts a cooling short, and each step brings it nearer to its end. A run is reheated exactly when it has settled with no new best for as long as its patience. A change that replaces the answer counts as a new best, so frequent changes can put off every reheat.

## What's checked at run time
- The ranges of the settings, where a bad one panics.
- That calibration's counts, sizes and temperatures are in range.
- That a cooling's factor is from 0 to 1, as that cooling begins. The proofs about temperatures rely on this.
- A checkpoint, as it's read. One with an impossible temperature, factor or count isn't read, and `resume` confirms its answer, and its start if it has one. It's proved that a run never has such a temperature, or a count that's above its steps.

## What's only tested
- The chance of accepting a worse move, the calibrated temperatures, what calibration takes to be rounding, that a run outgrows temperatures that came from rounding, even at a cost of 0 (tests/near_zero.tests), the shapes of the schedules, and a reheat's heat and length.
- That a trapped run of a small problem gets out, in any unit of cost, and then returns to the usual heat (tests/trapped.tests, thermostat.tests).
- That a refining run's first cooling stays at the cold end, and starts there after calibration; which heat it picks at each stall; and that a reheat's going back uses no random number (tests/refining.tests, thermostat.tests, tests/model.tests).
- That ordinary steps don't copy the state, even in a refining run, and that a long `advance` makes no calls beyond those of its steps.
- That a trapped run still gets out if it's changed a little in every cooling, and how a change widens the margin for a dip (tests/trapped.tests, thermostat.tests).
- That a run that's never changed takes the steps that it did in earlier releases, unless it's offered a change that's rounding beside another.
- That checkpoints read back, including those that earlier releases wrote.
- That a run follows each of its settings, and that `progress()` agrees with a plain annealer at every step (tests/model.tests).
