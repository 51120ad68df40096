# Reviews

## 2027-01-06, at 573d015

### Bug: a run that's changed in every cooling can stay in its dip for good
Settings are the defaults, deltas are exact, and the seeds are 1 to 20.

**Input.** Ring A costs 2, 2.001, 5, 0, 5, 2.001, and ring B costs 2.001, 2, 5, 0, 5, 2 (`Ring` in problems.tests). Start at the first place of A. After every 5,000 steps, call `change_problem` with B and A in turn.

**Right answer.** The run is reheated hotter until it answers 0. NOTES.md's rule 7 says so of a run that keeps falling back into one dip, and the ticket allows changes "as often as I like". README.md says that the rule for dips carries on across a change. Its one exception is a dip that's neither the answer nor the current state, and this dip holds both. Never changed, or changed to B just once, all 20 seeds answer 0 by step 158,000.

**What it did.** All 20 answer 2 after ten million steps. With seed 1, all nine stalls have a running cost of 2 and a best cost of 2, and all nine reheats are to the usual 0.00072. A change every 1,000 or 50,000 steps traps all 20 too.

**It also happens when a weight only rises.** Five numbers start at 3, each costs w·x² + 10 − 10 cos(2πx), and a move adds a uniform amount from −0.02 to 0.02 to one of them. After a million steps:

| The weight w | Answers that left the first dip | Hottest temperature |
|-|-|-|
| 1 throughout | 12 of 20 | 139 |
| 2 throughout | 12 of 20 | 151 |
| 1, changed to 2 at step 50,000 | 16 of 20 | 24 |
| 1, raised by 0.05 every 50,000 steps | **0 of 20** | **0.24** |

### For the owner to decide
These follow from the ticket, README.md or NOTES.md, but could hurt a user.
1. **Frequent changes can put off every reheat.** With the rings above changed every 500 or 999 steps, no seed is reheated once in ten million steps. A change that replaces the answer counts as a new best, even if it only goes back to the last answer. The five numbers do the same for a million steps, with w at 1 and 1.1 in turn every 500.
2. **A mistaken change loses the answer.** The demo's school, with seed 1, answers 0 after 100,000 steps. With `clash_cost` changed to -10 and straight back to 10, it answers 163. Only a copy from before the change gets the 0 back.
3. **`resume` can take a changed problem without warning.** A run on the ring 200, 100, 130 that's saved after 500 steps resumes with 50, 100, 130. It answers 100 and reports a start cost of 200, though its start now costs 50. Earlier releases told users to change a problem this way. If one of their runs was, and its start's cost moved, `restore_start` refuses the real start with the problem that the run now has.
4. **`restore_start` takes any state of the right cost.** tests/checkpoints/cooling.json started at place 2, and accepts place 6. After a change that makes place 2 cost -1, it answers 0, which is worse than its real start.
5. **README.md's first example goes wrong without warning if it's changed.** With the weight of 88 changed to 188 after 5,000 steps, the mean answer a million steps later is 94.4. A new run answers 0 within 20,000. README.md warns of it, but that's the example that users will copy.
6. **A dip that's neither the answer nor the current state can be missed every time.** On ring A, I edited a checkpoint to have the answer 0 while the run was still in the first dip. The first place's cost was then set to 1.998 and 2 in turn, once in each cooling, while the run was elsewhere. No seed got hotter than 0.5 in a million steps. Unchanged, all 20 did.

### Also tried, with nothing found
- 30,000 random setups, each with 60 advances, resyncs, calls of `refine` and changes. They had ties, wrong deltas, signed zeros, the smallest and largest floats, extreme settings, and a state that held a Map and a Set. A twin took single steps, and was saved and loaded after each call, as JSON or bytes. Across 397,000 changes taken and 38,000 that failed, there was no panic, wrong cost or difference between the twins.
- A circuit of 144 parts, built against the first release, the last and this one. All three report the same counts, costs and temperature after 20 million steps, and this one is as fast as the last. Both older checkpoints resume here in both formats, and can be changed after `restore_start`. The last release reads this one's JSON with `json.decode`, though not with `json.decode_saved`.
- A circuit of a million parts: 300 steps, ten changes and a save and load in each format took 3 seconds.
- The demo's school with `clash_cost` changed to five values from 0 to a million, refining or not. Every run reached 0. README.md's first example runs as it's written.

The limits on drift, false alarms and rounding weren't listed again, since the owner has settled them.

## 2027-01-06, at 0366819
The code is the same as above, so that bug is still open. This review looked at runs that are never changed: large problems, costs near 0, and damaged checkpoints. Unless a case says otherwise, settings are the defaults, the seeds are 1 to 20, and a run takes ten million steps.

### Bug 1: a large problem that stays in one dip is seldom reheated hotter
**Input.** `Dials` in tests/trapped.tests, with more numbers. They all start at 3, each costs x² + 10 − 10 cos(2πx), and a move adds a uniform amount from −r to r to one of them. An answer has left the first dip if any of its numbers is below 2.5.

**Right answer.** The run is reheated hotter until it gets out, by NOTES.md's rule 7 and the ticket "Get a trapped run out of its dip". README.md's "What it can't free" doesn't cover it: there's one dip, no forbidden move and no drift beyond rounding, and fewer numbers cross the same hills. Its advice for a run that's too short, a `stretch` of 1, doesn't help.

**What it did.**

| Numbers | r | Settings | Answers that left the first dip | Mean answer | Hottest temperature |
|-|-|-|-|-|-|
| 100 | 0.1 | Defaults | 19 of 20 | 813 | 54 |
| 1,000 | 0.1 | Defaults | **5 of 20** | 8,951 | 51 |
| 1,000 | 0.1 | `stretch: 1` | **0 of 20** | 8,955 | 5.5 |
| 1,000 | 0.1 | Given as 10 down to 0.01 | 20 of 20 | 8,362 | 10 |
| 5 | 0.02 | `stretch: 1` | 20 of 20 | 17 | 146 |
| 1,000 | 0.02 | `stretch: 1` | **0 of 20** | 8,955 | **0.49** |

In the last row, each run is reheated about 890 times in the same dip, and never gets past one tenfold rise. With 3,000 numbers, r = 0.02 and the defaults, none gets out, and 16 of 20 are never hotter than their first cooling.

The stalls that I traced do follow README.md's margins for "about where", so it's those margins and rule 7 that disagree. With seed 1 of the last row, the hot end is 0.087, and the first stalls are at 8,954.60, 8,954.95 and 8,955.11.

### Bug 2: a run whose cost starts at 0 keeps temperatures that came from rounding
**Input.** `Ripple` in problems.tests, which is case 3 of that same ticket, with 0.3 taken off every cost, so that its start costs 0.

**Right answer.** The fourth place, which all 20 seeds find when nothing is taken off. That ticket's fault 2 says that once a run with such temperatures has met a real move, its next reheat has to be hot enough for it. A fixed amount changes no move, and README.md itself tells users to leave a huge one out.

**What it did.** All 20 answer with their start. The way out is a move of 0.7, and after nine reheats no run has been hotter than 4.1e-9.

**It also spoils refining on an ordinary problem.** Take a round trip of 300 points in the unit square, drawn as x and then y from `random.new(seed + 1000)`. Start from the nearest-neighbor trip from point 0, and call `refine` before the first step. A move reverses the stretch between two positions, each `1 + rng.below(299)`, and its delta is the two new legs' sum, less each old leg in turn. With the cost given as the length less the start's length, seeds 3, 4, 9, 15 and 20 never warm up. These are their figures:

| Cost | Cold end | Hottest temperature | Mean length of the answer |
|-|-|-|-|
| The length | 0.0007 to 0.003 | 0.046 | 13.31 |
| The length less the start's | Under 4e-19 | **8.5e-14** | **14.09** |

That's no better than refusing every worse move, which gives 13.98. With 100 points, it happens to 8 of the 20 seeds.

The owner has settled the threshold for rounding, and these runs keep to it. But the limit that README.md gives is that a real change can be taken for rounding. It doesn't say that rounding can be taken for a real change.

### For the owner to decide
These follow from SPEC.md or README.md, but could hurt a user.
1. **Polishing can put off every reheat.** Give five `Dials`, with r = 0.02, a sixth number that starts at 3 and costs 1 / (1 + x²). No seed is reheated once, or leaves the first dip, though the last nine million steps gain at most 0.0000015. If the sixth costs nothing, 17 of 20 get out. Any new best puts off a stall, however small it is, so the rule for dips never gets its turn.
2. **A large problem from a poor start takes far longer for each step.** A million steps of bench/main.stet took 0.1 seconds with 1,024 parts, 2 with 10,000, 21 with 40,000 and 86 with 99,856. SPEC.md has each new best confirmed, and README.md says that it's copied too, but its only timing is for 1,024 parts.
3. **README.md's advice to spend most of a budget on one cooling is bad for refining,** which holds that cooling at the cold end. On the trip above, by its length and with seeds 1 to 10, a refining run with `cooling_steps: 9_000_000` averages 13.94. It averages 13.50 with the defaults, and an ordinary run with that long cooling 13.45.
4. **A linear schedule can lose to no annealing at all.** On those ten trips, ordinary runs average 15.44 with `:linear`, and 13.59 with `:geometric`. Refusing every worse move gives 14.14.

### Also tried, with nothing found
These, like the cases above other than the benchmark, were run from a separate project that had added the package with `stet add`.
- Six checkpoints, ordinary and refining, cut short at every byte in both formats. None of the 12,599 was read.
- Each of the 29,480 bits of their bytes, flipped in turn. Leaving out states that the problem couldn't cost, 16,355 resumed, and were advanced by 2,000 steps. None panicked, and each that had no fault reported its answer's real cost, which was no worse than its start's.
- A state that held NaN, infinity, -0, extreme F32s, the largest u64, a none in place of a default, and text with a NUL, an emoji and a piece of a checkpoint's own JSON. It read back the same in both formats.
- Sixteen runs under `tasks.map` gave the same results as they did one at a time.
