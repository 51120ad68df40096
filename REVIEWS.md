# Reviews

## 2027-01-06, at 573d015

### Bug: a run that's changed in every cooling can stay in its dip for good
Settings are the defaults, deltas are exact, and the seeds are 1 to 20.

**Input.** Ring A costs 2, 2.001, 5, 0, 5, 2.001, and ring B costs 2.001, 2, 5, 0, 5, 2 (`Ring` in problems.tests). Start at the first place of A. After every 5,000 steps, call `change_problem` with B and A in turn.

**Right answer.** The run is reheated hotter until it answers 0. NOTES.md's rule 7 says so of a run that keeps falling back into one dip, and the ticket allows changes "as often as I like". README.md says that the rule for dips carries on across a change. Its one exception is a dip that's neither the answer nor the current state, and this dip holds both. Never changed, or changed to B just once, all 20 seeds answer 0 by step 158,000.

**What it did.** All 20 answer 2 after ten million steps. With seed 1, all nine stalls have a running cost of 2 and a best cost of 2, and all nine reheats are to the usual 0.00072. A change every 1,000 or 50,000 steps traps all 20 too.

**It also happens when a weight only rises.** Five numbers start at 3, each costs w·x² + 10 − 10 cos(2πx), and a move adds a uniform amount from −0.02 to 0.02 to one of them. After a million steps:

| The weight w | Answers that left the first dip | Hottest temperature |
|-|-|-|
| 1 throughout | 12 of 20 | 139 |
| 2 throughout | 12 of 20 | 151 |
| 1, changed to 2 at step 50,000 | 16 of 20 | 24 |
| 1, raised by 0.05 every 50,000 steps | **0 of 20** | **0.24** |

### For the owner to decide
These follow from the ticket, README.md or NOTES.md, but could hurt a user.
1. **Frequent changes can put off every reheat.** With the rings above changed every 500 or 999 steps, no seed is reheated once in ten million steps. A change that replaces the answer counts as a new best, even if it only goes back to the last answer. The five numbers do the same for a million steps, with w at 1 and 1.1 in turn every 500.
2. **A mistaken change loses the answer.** The demo's school, with seed 1, answers 0 after 100,000 steps. With `clash_cost` changed to -10 and straight back to 10, it answers 163. Only a copy from before the change gets the 0 back.
3. **`resume` can take a changed problem without warning.** A run on the ring 200, 100, 130 that's saved after 500 steps resumes with 50, 100, 130. It answers 100 and reports a start cost of 200, though its start now costs 50. Earlier releases told users to change a problem this way. If one of their runs was, and its start's cost moved, `restore_start` refuses the real start with the problem that the run now has.
4. **`restore_start` takes any state of the right cost.** tests/checkpoints/cooling.json started at place 2, and accepts place 6. After a change that makes place 2 cost -1, it answers 0, which is worse than its real start.
5. **README.md's first example goes wrong without warning if it's changed.** With the weight of 88 changed to 188 after 5,000 steps, the mean answer a million steps later is 94.4. A new run answers 0 within 20,000. README.md warns of it, but that's the example that users will copy.
6. **A dip that's neither the answer nor the current state can be missed every time.** On ring A, I edited a checkpoint to have the answer 0 while the run was still in the first dip. The first place's cost was then set to 1.998 and 2 in turn, once in each cooling, while the run was elsewhere. No seed got hotter than 0.5 in a million steps. Unchanged, all 20 did.

### Also tried, with nothing found
- 30,000 random setups, each with 60 advances, resyncs, calls of `refine` and changes. They had ties, wrong deltas, signed zeros, the smallest and largest floats, extreme settings, and a state that held a Map and a Set. A twin took single steps, and was saved and loaded after each call, as JSON or bytes. Across 397,000 changes taken and 38,000 that failed, there was no panic, wrong cost or difference between the twins.
- A circuit of 144 parts, built against the first release, the last and this one. All three report the same counts, costs and temperature after 20 million steps, and this one is as fast as the last. Both older checkpoints resume here in both formats, and can be changed after `restore_start`. The last release reads this one's JSON with `json.decode`, though not with `json.decode_saved`.
- A circuit of a million parts: 300 steps, ten changes and a save and load in each format took 3 seconds.
- The demo's school with `clash_cost` changed to five values from 0 to a million, refining or not. Every run reached 0. README.md's first example runs as it's written.

The limits on drift, false alarms and rounding weren't listed again, since the owner has settled them.
